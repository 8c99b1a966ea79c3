import ./almanac { deal }
import ./game { Lesson }
import ./samples { after_answers, gone_on, taught }

test "what the lessons did is how the game differs from one that's played without them" (
  seed: Int,
  answers: [Bool; 21],
  lessons: List<Lesson>,
) {
  var game = after_answers(deal(seed), answers), changed = 0
  plain = gone_on(game, 6)
  game = taught(game, lessons)
  for letter in 0..vacation_length {
    game.play(:go_on)
    for it in Dilemma.all {
      otherwise = record.decision(plain, letter, it).answer
      if otherwise == record.decision(game, letter, it).answer {
        expect answer_without_lessons(game, letter, it) is none
      } else {
        expect answer_without_lessons(game, letter, it) == otherwise
        changed += 1
      }
    }
  }

  game.play(:go_on)
  expect changed_decisions(game) == changed and lead_without_lessons(game) == lead(plain)
}
