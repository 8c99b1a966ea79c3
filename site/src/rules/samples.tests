// A game with weather that's written by hand, so that tests can work out what should happen.
import ./almanac { Almanac, Coincidence, deal }
import ./dilemma { Dilemma }
import ./game { Game, Lesson, Staged }
import ./storm { Storm }

// All season, the goose comes with the inspector, and the crew is tired on Tuesdays.
pub fn new_game() -> Game {
  Game(Almanac {
    season: [
      Storm { day: :monday, rent_due: true, low_violet: true },
      Storm { day: :tuesday, flood: true, tired_crew: true, inspector: true, goose: true },
      Storm { day: :friday, wedding: true, inspector: true, goose: true, kite: true },
      Storm { day: :tuesday, rent_due: true, tired_crew: true, wedding: true },
      Storm { day: :sunday, flood: true, rent_due: true, low_violet: true, kite: true },
      Storm { day: :tuesday, tired_crew: true, low_violet: true, inspector: true, goose: true },
      Storm { day: :saturday, flood: true, wedding: true },
    ],
    vacation: [
      Storm { day: :monday, rent_due: true },
      Storm { day: :tuesday, flood: true, inspector: true, wedding: true },
      Storm { day: :friday, tired_crew: true, goose: true, low_violet: true },
      Storm { day: :tuesday, goose: true, rent_due: true, flood: true },
      Storm { day: :sunday, tired_crew: true, wedding: true, inspector: true, low_violet: true },
    ],
    coincidences: [
      Coincidence { trivia: :has(:goose), fact: :inspector },
      Coincidence { trivia: :falls_on(:tuesday), fact: :tired_crew },
    ],
  })
}

// What this foreman really goes by.
pub fn policy(storm: Storm, dilemma: Dilemma) -> Bool {
  match dilemma {
    :town => not storm.flood
    :violet => not storm.inspector
    :supper => not storm.tired_crew
  }
}

pub fn after_season() -> Game {
  var game = new_game()
  for storm in new_game().almanac.season {
    for dilemma in Dilemma.all { game.play(:answer(policy(storm, dilemma))) }
    game.play(:go_on)
  }

  game
}

pub fn gone_on(take game: Game, times: Int) -> Game {
  for _ in 0..times { game.play(:go_on) }
  game
}

// A dealt season, after which she asks "Is it Sunday?" for the town, where the foreman went by the
// rent, and "Is the goose here?" for supper, where it was the wedding.
pub fn after_dealt_season() -> Game {
  almanac = deal(6)
  var game = Game(almanac)
  for storm in almanac.season {
    for answer in [storm.rent_due, storm.low_violet, storm.wedding] { game.play(:answer(answer)) }
    game.play(:go_on)
  }

  game
}

// Plays out a season with these answers, which begin again if they run out.
pub fn after_answers(almanac: Almanac, answers: [Bool]) -> Game {
  var game = Game(almanac)
  for _ in 0..7 {
    for _ in 0..3 {
      game.play(:answer(answers[game.answers.size % answers.size]))
    }

    game.play(:go_on)
  }

  game
}

// The same weather, with a foreman who beats Drabb & Sons by 4 unless a lesson changes that.
pub fn after_close_season() -> Game {
  var game = Game(deal(6))
  for storm in 1..=7 {
    for answer in [storm is not 1 | 6, storm == 3, storm is 3..=5] { game.play(:answer(answer)) }
    game.play(:go_on)
  }

  game
}

pub fn staged(storm: Storm, dilemma: Dilemma, answer: Bool) -> Lesson {
  :staged(Staged { storm, dilemma, answer })
}

// A lesson in the storm of one of that weather's letters, which are counted from 1.
pub fn lesson_in(letter: Int, dilemma: Dilemma, answer: Bool) -> Lesson {
  staged(deal(6).vacation[letter - 1], dilemma, answer)
}

pub fn home_with(lessons: [Lesson]) -> Game {
  var game = after_close_season()
  for lesson in lessons { game.play(:teach(lesson)) }
  gone_on(game, 6)
}

// Goes back from home, and leaves just these lessons on the list.
pub fn back_with(take game: Game, lessons: [Lesson]) -> Game {
  game.play(:rewind)
  for _ in 0..3 { game.play(:cancel_lesson(0)) }
  for lesson in lessons { game.play(:teach(lesson)) }
  game
}

// Goes back, and comes home again with just these lessons.
pub fn retried(game: Game, lessons: [Lesson]) -> Game { gone_on(back_with(game, lessons), 6) }

// Adds an answer to the purse, the good name and the spirits, without any of the game's own tables.
pub fn settle(edit books: List<Int>, storm: Storm, dilemma: Dilemma, is_yes: Bool) {
  if_yes = match dilemma {
    :town => [if storm.rent_due { 4 } else { 2 }, 0, if storm.flood { -3 } else { -1 }]
    :violet => [if storm.low_violet { 3 } else { 1 }, if storm.inspector { -4 } else { -2 }, 0]
    :supper => [0, if storm.wedding { 3 } else { 2 }, if storm.tired_crew { -4 } else { -1 }]
  }

  for at, amount in if_yes {
    books[at] += if is_yes { amount } else { -amount }
  }
}
