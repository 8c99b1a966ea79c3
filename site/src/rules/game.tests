import ./samples { after_handwritten_season, gone_on, new_game, retried, staged, taught }
import ./storm { Weekday }

const lesson = staged(Storm { goose: true }, :violet, true)
const other_lesson = staged(Storm { goose: true }, :violet, false)

expect answers_per_storm == Dilemma.all.size

test "a storm takes three answers, no fewer and no more" {
  var game = new_game()
  game.play(:answer(true))
  game.play(:go_on)
  expect game.stage == :season(0) and game.open_dilemma() == :violet
  for answer in [false, true, false] { game.play(:answer(answer)) }
  expect game.answers == [true, false, true]
  game.play(:go_on)
  expect game.stage == :season(1) and game.open_dilemma() == :town
}

test "only this storm's answers can be taken back" {
  var game = new_game()
  for _ in 0..3 { game.play(:answer(true)) }
  game.play(:go_on)
  game.play(:answer(false))
  for _ in 0..2 { game.play(:take_back) }
  expect game.answers == [true, true, true]
}

test "there's time for three lessons, and canceling one frees its place" {
  offered = Weekday.all.map(day => staged(Storm { day }, :violet, true))
  var game = taught(after_handwritten_season(), offered)
  expect game.lessons == offered[..3]
  game.play(:cancel_lesson(0))
  expect game.lessons == offered[1..3] and game.can_teach(offered[3])
}

test "a lesson that's on the list can't be given again, until it's taken back" {
  var game =
    taught(after_handwritten_season(), [lesson, lesson, other_lesson, lesson, other_lesson])
  expect game.lessons == [lesson, other_lesson]
  game.play(:cancel_lesson(0))
  game.play(:teach(lesson))
  expect game.lessons == [other_lesson, lesson]
}

test "a lesson may repeat one of the season's storms" {
  game = after_handwritten_season()
  expect game.answer(0, :town) == true
  expect game.can_teach(staged(game.almanac.season[0], :town, true))
}

test "a letter can't be objected to before it comes, and a rewind keeps the objections" {
  var game = gone_on(after_handwritten_season(), 2)
  for letter in [1, 1, 2] {
    game.play(:object(Objection { letter, dilemma: :town, answer: false }, true))
  }

  marks = [Objection { letter: 1, dilemma: :town, answer: false }]
  expect game.objections == marks
  game = gone_on(game, 4)
  expect game.stage == :home
  game.play(:rewind)
  expect game
    == Game { ..after_handwritten_season(), objections: marks, past_tries: [Try { lessons: [] }] }
}

test "a game reads back as it was saved" (moves: List<Move>, is_late: Bool) {
  var game = if is_late { after_handwritten_season() } else { new_game() }
  for move in moves { game.play(move) }
  expect json.try_decode<Game>(json.encode(game)) == game
}

// Whether the game is read back once this is written into one of its lists, which has to be empty.
fn is_believed(game: Game, list: Str, items: Str) -> Bool {
  saved = json.encode(game)
  expect saved.contains("\"{list}\":[]")
  json.try_decode<Game>(saved.replace("\"{list}\":[]", "\"{list}\":{items}")) is not none
}

fn town_marks(marks: [(LetterNumber, Bool)]) -> Text {
  written = marks.map(it => "\{\"letter\":{it.0},\"dilemma\":\"town\",\"answer\":{it.1}}")
  "[{written.join(",")}]"
}

fn lessons_of(count: Size) -> Text {
  "[{List.filled(count, `{"staged":{"storm":{},"dilemma":"town","answer":true}}`).join(",")}]"
}

test "a saved game can have a mark that's waiting, but not two in one place, nor one in the season" {
  two_letters = gone_on(after_handwritten_season(), 2)
  expect is_believed(two_letters, "objections", town_marks([(1, true), (0, true), (2, false)]))
  expect is_believed(after_handwritten_season(), "objections", town_marks([(0, true)]))
  expect not is_believed(two_letters, "objections", town_marks([(1, true), (0, true), (1, true)]))
  expect not is_believed(two_letters, "objections", town_marks([(1, true), (1, false)]))
  expect not is_believed(new_game(), "objections", town_marks([(0, true)]))
}

test "a saved game can't have a fourth lesson, an early one, or an answer ahead of its storm" {
  expect is_believed(after_handwritten_season(), "lessons", lessons_of(3))
  expect not is_believed(after_handwritten_season(), "lessons", lessons_of(4))
  expect not is_believed(new_game(), "lessons", lessons_of(1))
  expect is_believed(new_game(), "answers", "[true,true,true]")
  expect not is_believed(new_game(), "answers", "[true,true,true,true]")
}

test "any marks that can be made read back as they were saved" (marks: List<(Objection, Bool)>) {
  var game = gone_on(after_handwritten_season(), each(1..=6))
  for (objection, is_marked) in marks { game.play(:object(objection, is_marked)) }
  expect json.try_decode<Game>(json.encode(game)) == game
}

test "a lesson can't be given twice in a row, before the season ends or after leaving" {
  var game = each(new_game(), after_handwritten_season(), gone_on(after_handwritten_season(), 1))
  for _ in 0..2 { game.play(:teach(lesson)) }
  expect game.lessons.size == if game.stage == :lessons { 1 } else { 0 }
}

test "a try is recorded on coming home, and no sooner" {
  expect gone_on(after_handwritten_season(), each(0..=5)).tries() == []
  expect gone_on(after_handwritten_season(), 6).tries() == [Try { lessons: [] }]
}

test "the same lessons add no try, unless they're in another order" {
  var game = after_handwritten_season()
  for _ in 0..2 {
    game = retried(game, [lesson, other_lesson])
    game = retried(game, [other_lesson, lesson])
  }

  game.play(:rewind)
  expect game.tries().map(it => it.lessons) == [[lesson, other_lesson], [other_lesson, lesson]]
  expect gone_on(game, 6).tries() == game.tries()
  expect json.try_decode<Game>(json.encode(game)) == game
}

test "a try's lessons can be used only at the lessons, and only if it's listed and has no repeat" {
  (plain, twice) = (Try { lessons: [other_lesson, lesson] }, Try { lessons: [lesson, lesson] })
  var game = Game { ..after_handwritten_season(), lessons: [lesson], past_tries: [plain, twice] }
  expect not gone_on(game, each(1..=6)).can_use(plain)
  for refused in [twice, Try { lessons: [] }] { game.play(:use_lessons(refused)) }
  expect game.lessons == [lesson]
  game.play(:use_lessons(plain))
  expect game.lessons == [other_lesson, lesson]
}

test "a saved game can't have a try of four lessons, or one during the season" {
  expect is_believed(after_handwritten_season(), "past_tries", "[\{\"lessons\":{lessons_of(3)}}]")
  expect not is_believed(
    after_handwritten_season(),
    "past_tries",
    "[\{\"lessons\":{lessons_of(4)}}]",
  )
  expect not is_believed(new_game(), "past_tries", "[\{\"lessons\":[]}]")
}

test "telling her takes a lesson's place, and can be done just once" {
  var game =
    taught(after_handwritten_season(), [lesson, :never_mind_the_goose, :never_mind_the_goose])
  expect game.lessons == [lesson, :never_mind_the_goose] and game.avoids_goose()
  game.play(:cancel_lesson(1))
  game = taught(game, [other_lesson, staged(Storm {}, :town, true)])
  expect not game.can_teach(:never_mind_the_goose) and not game.avoids_goose()
}

test "a saved game can't have her told twice, on its list or in a try" {
  times = each(1, 2)
  told = "[{List.filled(times, `"never_mind_the_goose"`).join(",")}]"
  expect is_believed(after_handwritten_season(), "lessons", told) == (times == 1)
  expect is_believed(after_handwritten_season(), "past_tries", "[\{\"lessons\":{told}}]")
    == (times == 1)
}
