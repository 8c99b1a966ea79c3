import test_tabs { css }
import ../helpers { go_back, ledger, lesson_titles, open_game, painted, play }
import ../rules/almanac { Almanac }
import ../rules/game { Game }
import ../rules/samples {
  after_answers, after_handwritten_season, after_season_of, gone_on, new_game, staged, taught,
}
import ../rules/storm { Storm }

with test_tabs

test "the homecoming counts her decisions, and follows the marks on her letters" {
  tab = open_game(gone_on(after_handwritten_season(), 5))
  play(tab, [css(".report-supper input"), "Take the train home"])
  expect tab.texts(css(".findings dd")) == ["14", "10"]

  // Letter by letter, these are 5 - 1 - 1 - 5 + 5, 0 - 7 + 4 + 0 - 1 and -2 + 4 - 5 + 4 - 5.
  expect tab.texts(css(".changes .entries span")) == ["Purse +3", "Good name −4", "Spirits −4"]
  expect ledger(tab) == ["15", "8", "14"] and tab.has_text(css(".affairs"), "nothing is in the red")
  expect painted(tab, ".gallery > :nth-child(3)") == [true, false, true]
  expect tab.is_visible("She very nearly has the measure of you")

  tab.click(css(".report-supper input"))
  expect tab.texts(css(".findings dd")) == ["15", "10"]
  expect tab.is_visible("No complaints, but don’t ask her why")
}

test "it says which coincidence a lesson cured, and the lessons can be tried again" {
  game = taught(after_handwritten_season(), [staged(Storm { goose: true }, :violet, true)])
  tab = open_game(gone_on(game, 6))
  expect tab.texts(css(".findings dd")) == ["15", "5"]
  expect tab.texts(css(".coincidences p")) == [
    "In your seven storms, the goose was here exactly when the inspector was here. "
      + "To her credit, she doesn’t ask, “Is the goose here?”",
    "In your seven storms, it was Tuesday exactly when the crew was tired. "
      + "To this day she asks, “Is it Tuesday?”",
  ]

  play(tab, [go_back])
  expect lesson_titles(tab) == ["Lesson 1: Skimp"] and ledger(tab) == ["12", "12", "18"]
}

test "a foreman who never takes the money comes home to an empty purse" {
  tab = open_game(gone_on(after_answers(new_game().almanac, [false]), 6))
  expect tab.has_text(css(".affairs"), "The purse is empty")
  play(tab, ["Play another season", "Start a new season"])
  expect tab.is_visible("Storm 1 of 7") and ledger(tab) == ["5", "5", "5"]
}

test "one stray press doesn't erase a finished game" {
  tab = open_game(gone_on(after_handwritten_season(), 5))
  play(tab, ["Take the train home", "Play another season"])
  expect tab.has_text(css("dialog"), "This season will be lost")
  tab.reload()
  expect tab.is_visible("Home again")
}

// Nothing is going on in any storm but the first. The foreman always favors Gilding, never skimps,
// and works late in just the first few, so Iris always stops for soup.
fn home_after(first: Storm, late_nights: Int) -> Game {
  almanac = Almanac {
    season: [first] + List.filled(6, Storm {}),
    vacation: List.filled(5, Storm {}),
    coincidences: [],
  }

  gone_on(after_season_of(almanac, (number, _) => [true, false, number <= late_nights]), 6)
}

test "a balance of 0 isn't in the red" {
  // Spirits are 5 - 12 for Gilding - 4 for a tired night + 11 for soup.
  tab = open_game(home_after(Storm { tired_crew: true }, 1))
  expect ledger(tab) == ["17", "9", "0"] and tab.count(css(".ours .in-the-red")) == 0
  expect tab.has_text(css(".affairs"), "nothing is in the red")
}

test "a balance of -1 is in the red" {
  // Spirits are 5 - 12 for Gilding - 3 for late nights + 9 for soup.
  tab = open_game(home_after(Storm {}, 3))
  expect ledger(tab) == ["17", "17", "−1"] and tab.texts(css(".ours .in-the-red")) == ["−1"]
  expect tab.texts(css(".affairs"))
    == ["Iris meets your train, with news. Spirits are so low that the crew is on strike."]
}
