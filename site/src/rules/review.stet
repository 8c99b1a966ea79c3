// How the vacation went, in figures.
import ./almanac { vacation_length }
import ./deputy { Decision }
import ./dilemma { Account, Dilemma, Entry, total }
import ./game { Game }
import ./record
import ./storm { Question }

pub data Review {
  decisions: Int,
  upheld: Int,
  resting_on_trivia: Int,
  changes: List<Entry>,
  in_the_red: List<Account>,
}

pub fn Review.of(game: Game) -> Review {
  require game.stage == :home

  var decisions = List<Decision>()
  for letter in 0..vacation_length {
    for dilemma in Dilemma.all { decisions.push(record.decision(game, letter, dilemma)) }
  }

  entries = record.deputy_entries(game)
  Review {
    decisions: decisions.size,
    upheld: decisions.size - game.objections.size,
    resting_on_trivia: decisions.count(it => it.rests_on_trivia()),
    changes: Account.all.map(account => Entry { account, amount: total(entries, account) }),
    in_the_red: Account.all.filter(account => record.balance(game, account) < 0),
  }
}

// Whether any of her three trees has this question in it.
pub fn is_asked(game: Game, question: Question) -> Bool {
  Dilemma.all.any(it => record.rules(game, it) is some(tree) and tree.questions().has(question))
}
