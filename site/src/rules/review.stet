// How the vacation went, in figures.
import ./almanac { vacation_length }
import ./contest { deputy_entries, our_ledger }
import ./deputy { Decision }
import ./dilemma { Account, Dilemma, Entry, total }
import ./game { Game }
import ./record
import ./storm { Question }

pub data Review {
  decisions: Int,
  upheld: Int,
  resting_on_trivia: Int,
  changes: List<Entry>,
  in_the_red: List<Account>,
}

pub fn Review.of(game: Game) -> Review {
  require game.stage == :home
  claim every account: Account {
    result.in_the_red.has(account) == (our_ledger(game).balance(account) < 0)
  }

  claim result.decisions == vacation_length * Dilemma.all.size
  claim result.upheld + game.objections.count(it => record.is_shown(game, it)) == result.decisions

  // No figure is one that couldn't be so, whatever game was loaded.
  claim 0 <= result.upheld <= result.decisions and 0 <= result.resting_on_trivia <= result.decisions

  var decisions = List<Decision>()
  for letter in 0..vacation_length {
    for dilemma in Dilemma.all { decisions.push(record.decision(game, letter, dilemma)) }
  }

  // No decision is marked twice, so there are no more marks than decisions.
  proof pigeonhole_in_range(
    game.objections,
    mark => mark.letter * Dilemma.all.size + Int(mark.dilemma),
    0,
    decisions.size,
  )

  entries = deputy_entries(game)
  ledger = our_ledger(game)
  Review {
    decisions: decisions.size,
    upheld: decisions.size - game.objections.count(it => record.is_shown(game, it)),
    resting_on_trivia: decisions.count(it => it.rests_on_trivia()),
    changes: Account.all.map(account => Entry { account, amount: total(entries, account) }),
    in_the_red: Account.all.filter(account => ledger.balance(account) < 0),
  }
}

// Whether any of her three trees has this question in it.
pub fn is_asked(game: Game, question: Question) -> Bool {
  Dilemma.all.any(it => record.rules(game, it) is some(tree) and tree.questions().has(question))
}
