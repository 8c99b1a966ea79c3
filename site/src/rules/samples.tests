// A game with weather that's written by hand, so that tests can work out what should happen.
import ./almanac { Almanac, Coincidence, deal }
import ./dilemma { Dilemma }
import ./game { Game }
import ./storm { Storm }

// All season, the goose comes with the inspector, and the crew is tired on Tuesdays.
pub fn new_game() -> Game {
  Game(Almanac {
    season: [
      Storm { day: :monday, rent_due: true, low_violet: true },
      Storm { day: :tuesday, flood: true, tired_crew: true, inspector: true, goose: true },
      Storm { day: :friday, wedding: true, inspector: true, goose: true, kite: true },
      Storm { day: :tuesday, rent_due: true, tired_crew: true, wedding: true },
      Storm { day: :sunday, flood: true, rent_due: true, low_violet: true, kite: true },
      Storm { day: :tuesday, tired_crew: true, low_violet: true, inspector: true, goose: true },
      Storm { day: :saturday, flood: true, wedding: true },
    ],
    vacation: [
      Storm { day: :monday, rent_due: true },
      Storm { day: :tuesday, flood: true, inspector: true, wedding: true },
      Storm { day: :friday, tired_crew: true, goose: true, low_violet: true },
      Storm { day: :tuesday, goose: true, rent_due: true, flood: true },
      Storm { day: :sunday, tired_crew: true, wedding: true, inspector: true, low_violet: true },
    ],
    coincidences: [
      Coincidence { trivia: :has(:goose), fact: :inspector },
      Coincidence { trivia: :falls_on(:tuesday), fact: :tired_crew },
    ],
  })
}

// What this foreman really goes by.
pub fn policy(storm: Storm, dilemma: Dilemma) -> Bool {
  match dilemma {
    :town => not storm.flood
    :violet => not storm.inspector
    :supper => not storm.tired_crew
  }
}

pub fn after_season() -> Game {
  var game = new_game()
  for storm in new_game().almanac.season {
    for dilemma in Dilemma.all { game.play(:answer(policy(storm, dilemma))) }
    game.play(:go_on)
  }

  game
}

pub fn gone_on(take game: Game, times: Int) -> Game {
  for _ in 0..times { game.play(:go_on) }
  game
}

// A dealt season, after which she asks "Is it Sunday?" for the town, where the foreman went by the
// rent, and "Is the goose here?" for supper, where it was the wedding.
pub fn after_dealt_season() -> Game {
  almanac = deal(6)
  var game = Game(almanac)
  for storm in almanac.season {
    for answer in [storm.rent_due, storm.low_violet, storm.wedding] { game.play(:answer(answer)) }
    game.play(:go_on)
  }

  game
}
