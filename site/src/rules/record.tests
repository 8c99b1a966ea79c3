import ./almanac { deal }
import ./game { Lesson, Objection, Staged }
import ./samples { after_answers, after_season, gone_on, new_game, settle, staged }

fn questions(game: Game, dilemma: Dilemma) -> List<Text> {
  tree = rules(game, dilemma) else return []
  tree.questions().map(it => it.words())
}

test "she has no rule for a dilemma that she hasn't seen settled" {
  var game = new_game()
  game.play(:answer(true))
  expect rules(game, :town) is not none and rules(game, :violet) is none
}

test "the season's coincidences become her rules" {
  expect questions(after_season(), :town) == ["Is there a flood?"]
  expect questions(after_season(), :violet) == ["Is the goose here?"]
  expect questions(after_season(), :supper) == ["Is it Tuesday?"]
}

test "a lesson mends the rule that it's about, and no other" {
  var game = after_season()
  game.play(:teach(staged(Storm { day: :tuesday, goose: true }, :violet, true)))

  expect questions(game, :violet) == ["Is the inspector here?"]
  expect questions(game, :supper) == ["Is it Tuesday?"]
  expect Account.all.map(it => balance(game, it)) == [12, 12, 18]
}

test "a slip that a lesson has overruled no longer shapes her rule" {
  // This foreman favors Gilding when the rent is due, and by mistake in the last storm too.
  var game = new_game()
  almanac = new_game().almanac
  for number, storm in almanac.season {
    for answer in [storm.rent_due or number == 6, true, true] { game.play(:answer(answer)) }
    game.play(:go_on)
  }

  game.play(:teach(staged(almanac.season[6], :town, false)))
  expect questions(game, :town) == ["Is the rent due?"]
  for letter, storm in almanac.vacation {
    expect decision(game, letter, :town).answer == storm.rent_due
  }
}

test "the ledger counts only the letters that have come" {
  expect Account.all.map(it => balance(new_game(), it)) == [5, 5, 5]
  expect Account.all.map(it => balance(gone_on(after_season(), 1), it)) == [17, 12, 16]
}

test "the ledger agrees with plain bookkeeping, whatever the lessons and marks" (
  seed: Int,
  answers: [Bool; 21],
  lessons: List<Lesson>,
  marks: List<Objection>,
) {
  almanac = deal(seed)
  var game = Game(almanac), books: List<Int> = [5, 5, 5]
  for storm in almanac.season {
    for dilemma in Dilemma.all {
      is_yes = answers[game.answers.size]
      game.play(:answer(is_yes))
      settle(edit books, storm, dilemma, is_yes)
    }

    expect Account.all.map(it => balance(game, it)) == books
    game.play(:go_on)
  }

  for lesson in lessons { game.play(:teach(lesson)) }
  for letter, storm in almanac.vacation {
    game.play(:go_on)
    for it in Dilemma.all {
      settle(edit books, storm, it, decision(game, letter, it).answer)
    }

    for mark in marks { game.play(:object(mark, true)) }
    expect Account.all.map(it => balance(game, it)) == books
  }
}

// This is what makes the game fair: whatever the weather, a simple rule can be taught.
test "three lessons can teach any rule that goes by one fact" (
  seed: Int,
  dilemma: Dilemma,
  uses_first: Bool,
) {
  fact = if uses_first { dilemma.facts().0 } else { dilemma.facts().1 }
  almanac = deal(seed)
  var game = Game(almanac)
  for storm in almanac.season {
    for _ in Dilemma.all { game.play(:answer(storm.has(fact))) }
    game.play(:go_on)
  }

  for _ in 0..=3 {
    storm = almanac.vacation.first_where(it => guess(game, dilemma, it)?.answer != it.has(fact))
      else return
    expect game.lessons.size < 3
    game.play(:teach(staged(storm, dilemma, storm.has(fact))))
  }
}

test "telling her adds no case, counts wherever it stands, and leaves no trace once taken back" (
  seed: Int,
  answers: [Bool; 21],
  others: [Staged; 2],
) {
  var never_told = after_answers(deal(seed), answers)
  var told = copy never_told
  for it in others { never_told.play(:teach(:staged(it))) }
  at = min(each(0..=2), never_told.lessons.size)
  for it in never_told.lessons[..at] + [:never_mind_the_goose] + never_told.lessons[at..] {
    told.play(:teach(it))
  }

  var told_last = copy never_told
  told_last.play(:teach(:never_mind_the_goose))
  expect case_numbers(told)
    == case_numbers(never_told).map(it => if it < 7 + at { it } else { it + 1 })
  for it in Dilemma.all { expect questions(told, it) == questions(told_last, it) }

  told.play(:cancel_lesson(at))
  for it in Dilemma.all { expect rules(told, it) == rules(never_told, it) }
}
