// Tells her to never mind the goose, on the page.
import test_tabs { BrowserTab, css, in_row }
import ./app
import ./helpers {
  as_saved, best_try, changes, come_home, drawn_tree, fall_behind, go_back, go_on, influence,
  ledger, lessons_in_full, open_game, play, remark, teach, tell_her, tries,
}
import ./rules/almanac { deal }
import ./rules/dilemma { Dilemma }
import ./rules/game { Game, Lesson }
import ./rules/samples {
  after_answers, after_season_of, after_winning_season, home_with, lesson_in, staged, taught,
}
import ./rules/storm { Storm }

with test_tabs

const told = "I’ve been told to never mind the goose."

// She asks about the goose for the town and for supper.
fn after_goose_season() -> Game {
  after_season_of(deal(8), (number, _) => [
    number is not 2 | 6,
    number is 3 | 6,
    number is 1 | 2 | 6,
  ])
}

// Two lessons that have different answers, and that only the goose tells apart.
fn twins() -> List<Lesson> {
  [true, false].map(goose => staged(Storm { goose }, :violet, goose))
}

fn trees(tab: BrowserTab) -> List<Text> { Dilemma.all.map(it => drawn_tree(tab, it)) }

test "telling her spends a lesson and clears her trees of the goose, until it's taken back" {
  tab = open_game(after_goose_season())
  before = trees(tab)
  expect before.map(it => it.starts_with("(Is the goose here?")) == [true, false, true]
  expect tab.count(css(".told")) == 0
  play(tab, ["Goose", tell_her])
  expect lessons_in_full(tab) == ["Lesson 1: Never mind the goose"] and tab.is_disabled(tell_her)
  expect tab.is_visible("2 lessons left before your train") and ledger(tab) == ["16", "14", "17"]
  expect trees(tab) == [
    "(Is there a flood? (Is it Friday? Favor Gilding:4 Paint for Sopping:2,6) Favor Gilding:1,3,5,7)",
    before[1],
    "(Is the crew tired? Stop for soup:3,4,5,7 Keep working:1,2,6)",
  ]
  expect remark(tab).starts_with("Never mind the goose? Very well.")
  expect tab.texts(css(".told")) == [told] and tab.count(css(".scene .fact-goose")) == 1

  tab.click("What she saw")
  expect tab.texts(css("tbody tr > :first-child")) == List.filled_by(7, at => "Storm {at + 1}")
  expect tab.has_text(css("tbody"), "Goose")
  play(tab, ["Her rules", "Take back lesson 1"])
  expect trees(tab) == before and tab.count(css(".told")) == 0 and not tab.is_disabled(tell_her)
  expect remark(tab).ends_with("The trick is to ask, “Is the goose here?”")
}

test "what she says of a lesson follows her rules, once telling her is taken back" {
  tab = open_game(after_goose_season())
  play(tab, [tell_her, "Goose"])
  teach(tab, "Keep working")
  expect remark(tab) == "I knew you’d work through supper. I’d already written it down."
  play(tab, ["Take back lesson 1"])
  expect remark(tab)
    == "Oh! I didn’t think you’d work through supper. It must be because the crew wasn’t tired."
}

test "it counts for a lesson that's given before it or after it" {
  tab = open_game(after_winning_season())
  play(tab, ["Rent due", "Flood", "Wedding"])
  teach(tab, "Stop for soup")
  before = trees(tab)
  expect before[2].contains("Is the goose here?")
  play(tab, [tell_her])
  rested = "(Is it Monday? (Is the rent due? Stop for soup:L1 Keep working:3) Keep working:4,5)"
  expect trees(tab)[2] == "(Is the crew tired? Stop for soup:1,2,6,7 {rested})"

  play(tab, ["Take back lesson 1"])
  teach(tab, "Stop for soup")
  expect trees(tab)[2] == "(Is the crew tired? Stop for soup:1,2,6,7 {rested.replace("L1", "L2")})"
  expect remark(tab)
    .ends_with("It must be because the crew wasn’t tired, it was Monday and the rent was due.")
  for _ in 0..3 { go_on(tab) }
  expect tab.texts(css(".report-supper button")) == ["Lesson 2"]
    and tab.texts(css(".told")) == [told]
  tab.click(css(".report-supper button"))
  expect tab.texts(css("dialog .eyebrow, dialog li"))
    == ["Lesson 2", "Monday", "Rent due", "Flood", "Wedding"]
}

test "her picks follow the trees that she has once she's told" {
  tab = open_game(after_goose_season())
  picks = css(".answers button:has(small) .order")
  tab.click("Goose")
  before = tab.texts(picks)
  play(tab, [tell_her])
  expect tab.texts(picks) == ["Favor Gilding", before[1], "Keep working"]
  tab.click("Crew tired")
  expect tab.texts(picks)[2] == "Stop for soup"
    and tab.texts(picks) == tab.texts(css(".lit > .leaf b"))
}

test "where only the goose tells two cases apart, she still asks about it, and says why" {
  tab = open_game(taught(after_winning_season(), twins()))
  play(tab, [tell_her])
  expect drawn_tree(tab, :violet).contains("(Is the goose here? Skimp:L1 Lay it on thick:L2)")
  expect tab.count(css(".overruled")) == 0 and remark(tab).ends_with("only the goose had changed!")
  expect tab.texts(css(".told"))
    == ["{told} I ask about it only where nothing else tells two cases apart."]
}

test "it counts as a lesson in a try, and outlasts a reload and going back" {
  set_time_limit(3m)
  tab = open_game(after_goose_season())
  before = trees(tab)
  play(tab, [tell_her, "Take back lesson 1"])
  come_home(tab)
  expect ledger(tab) == ["23", "22", "11"] and tries(tab) == ["Try 1, 1, Bronze Brush"]
  expect influence(tab) == "You gave no lesson."

  play(tab, [go_back, tell_her])
  tab.reload()
  come_home(tab)
  both: List<Text> = ["Try 2, 9, Golden Brush", "Try 1, 1, Bronze Brush"]
  expect ledger(tab) == ["19", "22", "23"] and tries(tab) == both and best_try(tab) == ["Try 2"]
  expect tab.texts(css(".taught li")) == ["Never mind the goose"]
  expect influence(tab) == "Your lessons changed 6 decisions. Your lead without them is 1."
  expect changes(tab) == ["", "town supper", "supper", "supper", "town supper"]
  tab.click("Letter 3")
  expect tab.has_text(
    css(".report-supper p"),
    "Seeing that the crew wasn’t tired, I chose to work through supper, as you did in Storm 2.",
  )
  expect tab.texts(css(".report-supper .second-thought"))
    == ["Without your lessons, I’d have stopped for soup."]

  play(tab, [go_back])
  expect lessons_in_full(tab) == ["Lesson 1: Never mind the goose"]
  play(tab, [in_row("Try 1", "Use these lessons")])
  expect lessons_in_full(tab) == [] and trees(tab) == before
  play(tab, [in_row("Try 2", "Use these lessons")])
  come_home(tab)
  expect tab.is_visible("This is Try 2") and tries(tab) == both
}

test "it changes nothing if no tree asked about the goose, and a try without it is then better" {
  set_time_limit(2m)
  tab = open_game(after_winning_season())
  before = trees(tab)
  play(tab, [tell_her])
  expect trees(tab) == before
  come_home(tab)
  expect influence(tab) == "Your lessons changed 0 decisions. Your lead without them is 4."
  play(tab, [go_back, "Take back lesson 1"])
  come_home(tab)
  expect tries(tab) == ["Try 2, 4, Silver Brush", "Try 1, 4, Silver Brush"]
  expect best_try(tab) == ["Try 2"]
}

test "it leaves room for two other lessons, and three others leave none for it" {
  set_time_limit(2m)
  tab = open_game(home_with([
    :never_mind_the_goose, lesson_in(2, :violet, true), lesson_in(4, :violet, true),
  ]))
  expect tries(tab) == ["Try 1, 3, Bronze Brush"]
  play(tab, [go_back, "Take back lesson 1", "Take back lesson 1", "Take back lesson 1"])
  tab.click("The Turnip Hail")
  for order in ["Skimp", "Keep working"] { teach(tab, order) }
  tab.click("The Ladder Lifter")
  expect not tab.is_disabled(tell_her)
  teach(tab, "Stop for soup")
  expect tab.is_disabled(tell_her)
  come_home(tab)
  expect tries(tab) == ["Try 2, 7, Silver Brush", "Try 1, 3, Bronze Brush"]
}

test "it wins nothing for a foreman who copies Drabb, and a new season starts without it" {
  set_time_limit(2m)
  tab = open_game(after_answers(deal(6), [true, false, false]))
  play(tab, [tell_her])
  come_home(tab)
  expect tries(tab) == ["Try 1, 0, No prize"] and tab.texts(css(".told")) == [told]
  play(tab, ["Play another season", "Start a new season"])
  expect tab.is_visible("Storm 1 of 7") and tab.count(css(".told")) == 0
}

test "a tab that has missed another's telling her doesn't spend a second lesson on it" {
  tab = open_game(after_goose_season())
  ahead = taught(after_goose_season(), [:never_mind_the_goose])
  fall_behind(tab, ahead)
  play(tab, [tell_her])
  expect lessons_in_full(tab) == ["Lesson 1: Never mind the goose"]
  expect tab.stored(:local, "foreman") == as_saved(ahead)
}

test "the button, her note and the try fit a phone" {
  set_time_limit(2m)
  tab = open_game(home_with(twins() + [:never_mind_the_goose]))
  tab.resize(320, 700)
  expect not tab.overflows_horizontally(css("html"))
  play(tab, [go_back])
  for part in ["html", ".telling", ".telling button", ".told", ".tries .scroller"] {
    expect not tab.overflows_horizontally(css(part))
  }
}
