// What the lessons did, as against leaving with none at all.
import ./almanac { vacation_length }
import ./contest { lead }
import ./dilemma { Dilemma }
import ./game { Game, LetterNumber, Try }
import ./record

pub fn untaught(game: Game) -> Game { game.home_after(Try { lessons: [] }) }

// The answer that she'd have given with no lessons, if it isn't the one in her letter.
pub fn answer_without_lessons(game: Game, letter: LetterNumber, dilemma: Dilemma) -> Bool? {
  require game.stage is not :season(_)
  spec storm = game.almanac.vacation[letter]

  // All that matters is what the two trees answer, and not their reasons.
  claim record.rules(game, dilemma) is some(tree)
    and record.rules(untaught(game), dilemma) is some(plain)
    and match result {
      some(answer) => answer == plain.verdict(storm).answer and answer != tree.verdict(storm).answer
      none => plain.verdict(storm).answer == tree.verdict(storm).answer
    }

  // No lesson is given the credit unless one was about this dilemma, or about the goose.
  claim if result is not none { game.lessons.any(it => it.bears_on(dilemma)) }

  prove if game.lessons.all(it => not it.bears_on(dilemma)) {
    record.cases(game, dilemma) == record.cases(untaught(game), dilemma)
  } by {
    record.same_record_same_cases(game, untaught(game), dilemma)
  }

  otherwise = record.decision(untaught(game), letter, dilemma).answer
  if otherwise == record.decision(game, letter, dilemma).answer { none } else { otherwise }
}

pub fn changed_decisions(game: Game) -> Int {
  require game.stage == :home

  var changed = 0
  for letter in 0..vacation_length {
    changed += Dilemma.all.count(it => answer_without_lessons(game, letter, it) is not none)
  }

  changed
}

pub fn lead_without_lessons(game: Game) -> Int {
  require game.stage == :home

  lead(untaught(game))
}
