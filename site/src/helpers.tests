import json
import test_tabs { BrowserTab, css, open_blank_tab, wait }
import ./rules/game { Game }
import ./state { pause_between_moves }

// Opens the page with this game saved in the browser.
pub fn open_game(game: Game) -> BrowserTab {
  tab = open_blank_tab()
  tab.store(:local, "foreman", "\{\"game\":{json.encode(game)}}")
  tab.visit("/")
  tab
}

// Presses each button in turn, at a person's pace.
pub fn play(tab: BrowserTab, labels: [Str]) {
  for label in labels {
    tab.click(label)
    wait(pause_between_moves)
  }
}

pub fn ledger(tab: BrowserTab) -> List<Text> { tab.texts(css(".ledger dd")) }

// Reads the three answers back from the shapes of the rainbow that's inside an element.
pub fn painted(tab: BrowserTab, inside: Str) -> List<Bool> {
  [
    tab.attribute(css("{inside} .rainbow"), "transform") == "translate(232 332)",
    tab.attribute(css("{inside} .before-supper .band-violet"), "stroke-width") == "2",
    tab.count(css("{inside} .after-supper .band")) == 7,
  ]
}
