// Games for the tests to start from, and ways to play them on. Some have weather that's written by
// hand, so that a test can work out what should happen, and the others have that of `deal(6)`.
import ./almanac { Almanac, Coincidence, deal }
import ./dilemma { Dilemma }
import ./game { Game, Lesson, Staged }
import ./storm { Storm }

// Plays out a season, as far as the lessons. `answers` gives a storm's three from its number, which
// is counted from 1, and its weather.
pub fn after_season_of(almanac: Almanac, answers: fn(Int, Storm) -> List<Bool>) -> Game {
  var game = Game(almanac)
  for at, storm in almanac.season {
    for answer in answers(at + 1, storm) { game.play(:answer(answer)) }
    game.play(:go_on)
  }

  game
}

// Plays out a season with these answers, which begin again if they run out.
pub fn after_answers(almanac: Almanac, answers: [Bool]) -> Game {
  after_season_of(almanac, (number, _) => {
    List.filled_by(3, at => answers[(3 * (number - 1) + at) % answers.size])
  })
}

// This has the handwritten weather. All season, the goose comes with the inspector, and the crew is
// tired on Tuesdays.
pub fn new_game() -> Game {
  Game(Almanac {
    season: [
      Storm { day: :monday, rent_due: true, low_violet: true },
      Storm { day: :tuesday, flood: true, tired_crew: true, inspector: true, goose: true },
      Storm { day: :friday, wedding: true, inspector: true, goose: true, kite: true },
      Storm { day: :tuesday, rent_due: true, tired_crew: true, wedding: true },
      Storm { day: :sunday, flood: true, rent_due: true, low_violet: true, kite: true },
      Storm { day: :tuesday, tired_crew: true, low_violet: true, inspector: true, goose: true },
      Storm { day: :saturday, flood: true, wedding: true },
    ],
    vacation: [
      Storm { day: :monday, rent_due: true },
      Storm { day: :tuesday, flood: true, inspector: true, wedding: true },
      Storm { day: :friday, tired_crew: true, goose: true, low_violet: true },
      Storm { day: :tuesday, goose: true, rent_due: true, flood: true },
      Storm { day: :sunday, tired_crew: true, wedding: true, inspector: true, low_violet: true },
    ],
    coincidences: [
      Coincidence { trivia: :has(:goose), fact: :inspector },
      Coincidence { trivia: :falls_on(:tuesday), fact: :tired_crew },
    ],
  })
}

// What this foreman really goes by.
pub fn policy(storm: Storm, dilemma: Dilemma) -> Bool {
  match dilemma {
    :town => not storm.flood
    :violet => not storm.inspector
    :supper => not storm.tired_crew
  }
}

// The handwritten weather, settled by `policy`. She asks about the flood for the town, but about
// the goose for violet and about Tuesday for supper.
pub fn after_handwritten_season() -> Game {
  after_season_of(new_game().almanac, (_, storm) => Dilemma.all.map(it => policy(storm, it)))
}

// The weather of `deal(6)`, with a foreman who loses to Drabb & Sons by 4 unless a lesson changes
// that. She asks "Is it Sunday?" for the town, where the foreman went by the rent, and "Is the
// goose here?" for supper, where it was the wedding.
pub fn after_losing_season() -> Game {
  after_season_of(deal(6), (_, storm) => [storm.rent_due, storm.low_violet, storm.wedding])
}

// The weather of `deal(6)`, with a foreman who beats Drabb & Sons by 4 unless a lesson changes
// that.
pub fn after_winning_season() -> Game {
  after_season_of(deal(6), (number, _) => [number is not 1 | 6, number == 3, number is 3..=5])
}

pub fn gone_on(take game: Game, times: Int) -> Game {
  for _ in 0..times { game.play(:go_on) }
  game
}

pub fn staged(storm: Storm, dilemma: Dilemma, answer: Bool) -> Lesson {
  :staged(Staged { storm, dilemma, answer })
}

// A lesson in the storm of a letter of `deal(6)`. The letters are counted from 1.
pub fn lesson_in(letter: Int, dilemma: Dilemma, answer: Bool) -> Lesson {
  staged(deal(6).vacation[letter - 1], dilemma, answer)
}

pub fn taught(take game: Game, lessons: [Lesson]) -> Game {
  for lesson in lessons { game.play(:teach(lesson)) }
  game
}

// Comes home from the winning season with these lessons.
pub fn home_with(lessons: [Lesson]) -> Game { gone_on(taught(after_winning_season(), lessons), 6) }

// Goes back if the game is at home, and leaves just these lessons on the list.
pub fn back_with(take game: Game, lessons: [Lesson]) -> Game {
  game.play(:rewind)
  for _ in 0..3 { game.play(:cancel_lesson(0)) }
  taught(game, lessons)
}

// Does the same, and then comes home with them.
pub fn retried(game: Game, lessons: [Lesson]) -> Game { gone_on(back_with(game, lessons), 6) }

// Adds an answer to the purse, the good name and the spirits, without any of the game's own tables.
pub fn settle(edit books: List<Int>, storm: Storm, dilemma: Dilemma, is_yes: Bool) {
  if_yes = match dilemma {
    :town => [if storm.rent_due { 4 } else { 2 }, 0, if storm.flood { -3 } else { -1 }]
    :violet => [if storm.low_violet { 3 } else { 1 }, if storm.inspector { -4 } else { -2 }, 0]
    :supper => [0, if storm.wedding { 3 } else { 2 }, if storm.tired_crew { -4 } else { -1 }]
  }

  for at, amount in if_yes {
    books[at] += if is_yes { amount } else { -amount }
  }
}
