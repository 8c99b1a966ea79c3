// Tells her to never mind the goose, on the page.
import test_tabs { BrowserTab, css }
import ./app
import ./helpers { drawn_tree, ledger, open_game, play, remark }
import ./rules/almanac { deal }
import ./rules/dilemma { Dilemma }
import ./rules/game { Game }
import ./rules/samples { after_close_season, staged }
import ./rules/storm { Storm }

with test_tabs

const tell_her = css(".telling button", text: "Never mind the goose")
const told = "I’ve been told to never mind the goose."

// She asks about the goose for the town and for supper.
fn after_goose_season() -> Game {
  var game = Game(deal(8))
  for storm in 1..=7 {
    for it in [storm is not 2 | 6, storm is 3 | 6, storm is 1 | 2 | 6] { game.play(:answer(it)) }
    game.play(:go_on)
  }

  game
}

fn trees(tab: BrowserTab) -> List<Text> { Dilemma.all.map(it => drawn_tree(tab, it)) }

fn list(tab: BrowserTab) -> List<Text> { tab.texts(css(".lesson b, .lesson li")) }

fn teach(tab: BrowserTab, order: Str) { play(tab, [css(".answers .order", text: order)]) }

test "telling her spends a lesson and clears her trees of the goose, until it's taken back" {
  tab = open_game(after_goose_season())
  before = trees(tab)
  expect before.map(it => it.starts_with("(Is the goose here?")) == [true, false, true]
  expect tab.count(css(".told")) == 0
  play(tab, ["Goose", tell_her])
  expect list(tab) == ["Lesson 1: Never mind the goose"] and tab.is_disabled(tell_her)
  expect tab.is_visible("2 lessons left before your train") and ledger(tab) == ["16", "14", "17"]
  expect trees(tab) == [
    "(Is there a flood? (Is it Friday? Favor Gilding:4 Paint for Sopping:2,6) Favor Gilding:1,3,5,7)",
    before[1],
    "(Is the crew tired? Stop for soup:3,4,5,7 Keep working:1,2,6)",
  ]
  expect remark(tab).starts_with("Never mind the goose? Very well.")
  expect tab.texts(css(".told")) == [told] and tab.count(css(".scene .fact-goose")) == 1

  tab.click("What she saw")
  expect tab.texts(css("tbody tr > :first-child")) == List.filled_by(7, at => "Storm {at + 1}")
  expect tab.has_text(css("tbody"), "Goose")
  play(tab, ["Her rules", "Take back lesson 1"])
  expect trees(tab) == before and tab.count(css(".told")) == 0 and not tab.is_disabled(tell_her)
  expect remark(tab).ends_with("The trick is to ask, “Is the goose here?”")
}

test "it counts for a lesson that's given before it or after it" {
  tab = open_game(after_close_season())
  play(tab, ["Rent due", "Flood", "Wedding"])
  teach(tab, "Stop for soup")
  before = trees(tab)
  expect before[2].contains("Is the goose here?")
  play(tab, [tell_her])
  rested = "(Is it Monday? (Is the rent due? Stop for soup:L1 Keep working:3) Keep working:4,5)"
  expect trees(tab)[2] == "(Is the crew tired? Stop for soup:1,2,6,7 {rested})"

  play(tab, ["Take back lesson 1"])
  teach(tab, "Stop for soup")
  expect trees(tab)[2] == "(Is the crew tired? Stop for soup:1,2,6,7 {rested.replace("L1", "L2")})"
  expect remark(tab)
    .ends_with("It must be because the crew wasn’t tired, it was Monday and the rent was due.")
  for _ in 0..3 { play(tab, [css("main .primary")]) }
  expect tab.texts(css(".report-supper button")) == ["Lesson 2"]
    and tab.texts(css(".told")) == [told]
  tab.click(css(".report-supper button"))
  expect tab.texts(css("dialog .eyebrow, dialog li"))
    == ["Lesson 2", "Monday", "Rent due", "Flood", "Wedding"]
}

test "her picks follow the trees that she has once she's told" {
  tab = open_game(after_goose_season())
  picks = css(".answers button:has(small) .order")
  tab.click("Goose")
  before = tab.texts(picks)
  play(tab, [tell_her])
  expect tab.texts(picks) == ["Favor Gilding", before[1], "Keep working"]
  tab.click("Crew tired")
  expect tab.texts(picks)[2] == "Stop for soup"
    and tab.texts(picks) == tab.texts(css(".lit > .leaf b"))
}

test "where only the goose tells two cases apart, she still asks about it, and says why" {
  var game = after_close_season()
  for goose in [true, false] { game.play(:teach(staged(Storm { goose }, :violet, goose))) }
  tab = open_game(game)
  play(tab, [tell_her])
  expect drawn_tree(tab, :violet).contains("(Is the goose here? Skimp:L1 Lay it on thick:L2)")
  expect tab.count(css(".overruled")) == 0 and remark(tab).ends_with("only the goose had changed!")
  expect tab.texts(css(".told"))
    == ["{told} I ask about it only where nothing else tells two cases apart."]
}
