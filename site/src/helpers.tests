// Ways for a test to open the page, press its buttons and read it back.
import json
import test_tabs { BrowserTab, css, open_blank_tab, wait }
import ./rules/dilemma { Dilemma }
import ./rules/game { Game }
import ./state { Saved, pause_between_moves }

pub const tell_her = css(".telling button", text: "Never mind the goose")
pub const go_back = "Go back and try other lessons"
pub const use_them = "Use these lessons"
pub const apology = "Your saved game couldn’t be read, so you’ll have to start a new season."

pub fn as_saved(game: Game) -> Text { json.encode(Saved { game }) }

// Opens the page with this game saved in the browser.
pub fn open_game(game: Game) -> BrowserTab { open_save(as_saved(game)) }

pub fn open_save(text: Str) -> BrowserTab {
  tab = open_blank_tab()
  tab.store(:local, "foreman", text)
  tab.visit("/")
  tab
}

// Another tab saves this game, and this one misses it, as it would if it were frozen.
pub fn fall_behind(tab: BrowserTab, game: Game) {
  tab.store(:local, "foreman", as_saved(game), is_heard: false)
}

// Presses each button in turn, at a person's pace.
pub fn play(tab: BrowserTab, labels: [Str]) {
  for label in labels {
    tab.click(label)
    wait(pause_between_moves)
  }
}

pub fn teach(tab: BrowserTab, order: Str) { play(tab, [css(".answers .order", text: order)]) }

// Goes to the next storm, the lessons, the next letter or home.
pub fn go_on(tab: BrowserTab) { play(tab, [css("main .primary")]) }

pub fn say_yes_all_season(tab: BrowserTab) {
  for _ in 0..7 {
    for _ in 0..3 { play(tab, [css(".choices .yes")]) }
    go_on(tab)
  }
}

// Goes from the lessons to the homecoming.
pub fn come_home(tab: BrowserTab) {
  for _ in 0..6 { go_on(tab) }
}

// The lessons on the list, as in "Lesson 1: Skimp".
pub fn lesson_titles(tab: BrowserTab) -> List<Text> { tab.texts(css(".lesson b")) }

// The same, with the weekday and the facts of each staged storm after its title.
pub fn lessons_in_full(tab: BrowserTab) -> List<Text> { tab.texts(css(".lesson b, .lesson li")) }

pub fn ledger(tab: BrowserTab) -> List<Text> { tab.texts(css(".ours .ledger dd")) }

pub fn drabbs(tab: BrowserTab) -> List<Text> { tab.texts(css(".drabbs .ledger dd")) }

// Reads the three answers back from the shapes of the rainbow that's inside an element.
pub fn painted(tab: BrowserTab, inside: Str) -> List<Bool> {
  [
    tab.attribute(css("{inside} .rainbow"), "transform") == "translate(232 332)",
    tab.attribute(css("{inside} .before-supper .band-violet"), "stroke-width") == "2",
    tab.count(css("{inside} .after-supper .band")) == 7,
  ]
}

pub fn remark(tab: BrowserTab) -> Text { tab.texts(css(".remark p"))[0] }

// Reads a tree back from the notebook, as in "(Is it Monday? Skimp:1,3 Lay it on thick:2)".
pub fn drawn_tree(tab: BrowserTab, dilemma: Dilemma) -> Text {
  drawn_branch(tab, ".rule-{dilemma.name} .tree > .branch")
}

fn drawn_branch(tab: BrowserTab, branch: Str) -> Text {
  if tab.texts(css("{branch} > .question")) is [question] {
    yes = drawn_branch(tab, "{branch} > .if-yes")
    no = drawn_branch(tab, "{branch} > .if-no")
    return "({question} {yes} {no})"
  }

  "{tab.texts(css("{branch} b"))[0]}:{tab.texts(css("{branch} .case")).join(",")}"
}

// Each row, as in "Try 2, 8, Golden Brush".
pub fn tries(tab: BrowserTab) -> List<Text> {
  tab.texts(css(".tries .try, .tries .lead, .tries .prize")).chunks(3).map(row => row.join(", "))
}

pub fn this_try(tab: BrowserTab) -> List<Text> { tab.texts(css(".award .eyebrow")) }

pub fn best_try(tab: BrowserTab) -> List<Text> { tab.texts(css(".tries tr:has(.best) .try")) }

// For each letter, the dilemmas that it says a lesson changed, as in "town violet".
pub fn changes(tab: BrowserTab) -> List<Text> {
  var found = List<Text>()
  for letter in 1..=5 {
    tab.click("Letter {letter}")
    changed = Dilemma.all.filter(it => tab.count(css(".report-{it.name} .second-thought")) == 1)
    found.push(changed.map(it => it.name).join(" "))
  }

  found
}

pub fn influence(tab: BrowserTab) -> Text { tab.texts(css(".influence")).join("") }
