import ./almanac { deal }
import ./contest { Ledger, our_ledger }
import ./game { Lesson, Staged }
import ./samples {
  after_answers, after_handwritten_season, after_season_of, new_game, staged, taught,
}

fn questions(game: Game, dilemma: Dilemma) -> List<Text> {
  tree = rules(game, dilemma) else return []
  tree.questions().map(it => it.words())
}

test "she has no rule for a dilemma that she hasn't seen settled" {
  var game = new_game()
  game.play(:answer(true))
  expect rules(game, :town) is not none and rules(game, :violet) is none
}

test "the season's coincidences become her rules" {
  expect questions(after_handwritten_season(), :town) == ["Is there a flood?"]
  expect questions(after_handwritten_season(), :violet) == ["Is the goose here?"]
  expect questions(after_handwritten_season(), :supper) == ["Is it Tuesday?"]
}

test "a lesson mends the rule that it's about, and no other" {
  lesson = staged(Storm { day: :tuesday, goose: true }, :violet, true)
  game = taught(after_handwritten_season(), [lesson])

  expect questions(game, :violet) == ["Is the inspector here?"]
  expect questions(game, :supper) == ["Is it Tuesday?"]
  expect our_ledger(game) == Ledger { purse: 12, good_name: 12, spirits: 18 }
}

test "a slip that a lesson has overruled no longer shapes her rule" {
  // This foreman favors Gilding when the rent is due, and by mistake in the last storm too.
  almanac = new_game().almanac
  var game =
    after_season_of(almanac, (number, storm) => [storm.rent_due or number == 7, true, true])
  game.play(:teach(staged(almanac.season[6], :town, false)))
  expect questions(game, :town) == ["Is the rent due?"]
  for letter, storm in almanac.vacation {
    expect decision(game, letter, :town).answer == storm.rent_due
  }
}

// This is what makes the game fair: whatever the weather, a simple rule can be taught.
test "three lessons can teach any rule that goes by one fact" (
  seed: Int,
  dilemma: Dilemma,
  uses_first: Bool,
) {
  fact = if uses_first { dilemma.facts().0 } else { dilemma.facts().1 }
  almanac = deal(seed)
  var game = after_season_of(almanac, (_, storm) => List.filled(3, storm.has(fact)))
  for _ in 0..=3 {
    storm = almanac.vacation.first_where(it => guess(game, dilemma, it)?.answer != it.has(fact))
      else return
    expect game.lessons.size < 3
    game.play(:teach(staged(storm, dilemma, storm.has(fact))))
  }
}

test "telling her adds no case, counts wherever it stands, and leaves no trace once taken back" (
  seed: Int,
  answers: [Bool; 21],
  others: [Staged; 2],
) {
  season = after_answers(deal(seed), answers)
  never_told = taught(season, others.map(it => Lesson.staged(it)))
  at = min(each(0..=2), never_told.lessons.size)
  var told =
    taught(season, never_told.lessons[..at] + [:never_mind_the_goose] + never_told.lessons[at..])
  told_last = taught(never_told, [:never_mind_the_goose])
  expect case_numbers(told)
    == case_numbers(never_told).map(it => if it < 7 + at { it } else { it + 1 })
  for it in Dilemma.all { expect questions(told, it) == questions(told_last, it) }

  told.play(:cancel_lesson(at))
  for it in Dilemma.all { expect rules(told, it) == rules(never_told, it) }
}
