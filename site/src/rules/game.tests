import ./samples { after_season, gone_on, new_game }

const lesson = Lesson { storm: Storm { goose: true }, dilemma: :violet, answer: true }

expect answers_per_storm == Dilemma.all.size

test "a storm takes three answers, no fewer and no more" {
  var game = new_game()
  game.play(:answer(true))
  game.play(:go_on)
  expect game.stage == :season(0) and game.open_dilemma() == :violet
  for answer in [false, true, false] { game.play(:answer(answer)) }
  expect game.answers == [true, false, true]
  game.play(:go_on)
  expect game.stage == :season(1) and game.open_dilemma() == :town
}

test "only this storm's answers can be taken back" {
  var game = new_game()
  for _ in 0..3 { game.play(:answer(true)) }
  game.play(:go_on)
  game.play(:answer(false))
  for _ in 0..2 { game.play(:take_back) }
  expect game.answers == [true, true, true]
}

test "there's time for three lessons, and canceling one frees its place" {
  var game = after_season()
  for answer in [true, true, false, true, false] { game.play(:teach(Lesson { ..lesson, answer })) }
  expect game.lessons.map(it => it.answer) == [true, false, true]
  game.play(:cancel_lesson(0))
  expect game.lessons.map(it => it.answer) == [false, true]
  expect game.can_teach(Lesson { ..lesson, answer: false })
}

test "a letter can't be objected to before it comes, and a rewind clears the objections" {
  var game = gone_on(after_season(), 2)
  for letter in [1, 1, 2] {
    game.play(:object(Objection { letter, dilemma: :town }, true))
  }

  expect game.objections == [Objection { letter: 1, dilemma: :town }]
  game = gone_on(game, 4)
  expect game.stage == :home
  game.play(:rewind)
  expect game == after_season()
}

test "a game reads back as it was saved" (moves: List<Move>, is_late: Bool) {
  var game = if is_late { after_season() } else { new_game() }
  for move in moves { game.play(move) }
  expect json.try_decode<Game>(json.encode(game)) == game
}
