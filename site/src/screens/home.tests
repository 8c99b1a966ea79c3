import test_tabs { css }
import ../helpers { ledger, open_game, painted, play }
import ../rules/game { Lesson }
import ../rules/samples { after_season, gone_on, new_game }
import ../rules/storm { Storm }

with test_tabs

test "the homecoming counts her decisions, and follows the marks on her letters" {
  tab = open_game(gone_on(after_season(), 5))
  play(tab, [css(".report-supper input"), "Take the train home"])
  expect tab.texts(css(".findings dd")) == ["14", "10"]

  // Letter by letter, these are 5 - 1 - 1 - 5 + 5, 0 - 7 + 4 + 0 - 1 and -2 + 4 - 5 + 4 - 5.
  expect tab.texts(css(".changes .entries span")) == ["Purse +3", "Good name −4", "Spirits −4"]
  expect ledger(tab) == ["15", "8", "14"] and tab.has_text(css(".affairs"), "nothing is in the red")
  expect painted(tab, ".gallery > :nth-child(3)") == [true, false, true]
  expect tab.is_visible("She very nearly has the measure of you")

  tab.click(css(".report-supper input"))
  expect tab.texts(css(".findings dd")) == ["15", "10"]
  expect tab.is_visible("No complaints, but don’t ask her why")
}

test "it says which coincidence a lesson cured, and the lessons can be tried again" {
  var game = after_season()
  game.play(:teach(Lesson { storm: Storm { goose: true }, dilemma: :violet, answer: true }))
  tab = open_game(gone_on(game, 6))
  expect tab.texts(css(".findings dd")) == ["15", "5"]
  expect tab.texts(css(".coincidences p")) == [
    "In your seven storms, the goose was here exactly when the inspector was here. "
      + "To her credit, she doesn’t ask, “Is the goose here?”",
    "In your seven storms, it was Tuesday exactly when the crew was tired. "
      + "To this day she asks, “Is it Tuesday?”",
  ]

  play(tab, ["Go back and try other lessons"])
  expect tab.texts(css(".lesson b")) == ["Lesson 1: Skimp"] and ledger(tab) == ["12", "12", "18"]
}

test "a foreman who never takes the money comes home to an empty purse" {
  var game = new_game()
  for _ in 0..7 {
    for _ in 0..3 { game.play(:answer(false)) }
    game.play(:go_on)
  }

  tab = open_game(gone_on(game, 6))
  expect tab.has_text(css(".affairs"), "The purse is empty")
  play(tab, ["Play another season"])
  expect tab.is_visible("Storm 1 of 7") and ledger(tab) == ["5", "5", "5"]
}
