import ./almanac { deal }
import ./game { Lesson }
import ./samples { after_answers, gone_on, retried, staged }
import ./storm { Storm }

// Each try is given as its lead and how many lessons it had, from the first try on.
fn best_of(results: [(Int, Size)]) -> Int? {
  lesson = staged(Storm {}, :town, true)
  var listed = List<Standing>()
  for at, (ahead, lessons) in results {
    listed.insert(0, Standing {
      number: at + 1,
      attempt: Try { lessons: List.filled(lessons, lesson) },
      lead: ahead,
    })
  }

  best(listed)?.number
}

test "the best has the highest lead, then the fewest lessons, and then is the earliest" {
  expect best_of([]) is none
  expect best_of([(-4, 0), (-1, 3), (-2, 1)]) == 2
  expect best_of([(8, 3), (8, 2), (7, 0)]) == 2
  expect best_of([(4, 0), (8, 2), (8, 2)]) == 2
}

test "each try is listed with the lead that it came home with, and gets it again" (
  seed: Int,
  answers: [Bool; 21],
  plans: [List<Lesson>; 4],
) {
  var game = after_answers(deal(seed), answers), diary = List<Standing>()
  for plan in plans {
    game = retried(game, plan)
    attempt = Try { lessons: game.lessons }
    if not diary.any(it => it.attempt == attempt) {
      diary.push(Standing { number: diary.size + 1, attempt, lead: lead(game) })
    }

    expect standings(game, game.tries()) == diary.reversed()
      and diary[try_number(game) - 1].attempt == attempt
    game.play(:rewind)
  }

  for standing in diary {
    game.play(:use_lessons(standing.attempt))
    expect lead(gone_on(game, 6)) == standing.lead
      and standings(game, game.tries()) == diary.reversed()
  }
}
