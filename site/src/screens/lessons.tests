import test_tabs { BrowserTab, css }
import ../helpers {
  come_home, drawn_tree, go_back, ledger, lesson_titles, lessons_in_full, open_game, painted, play,
  remark, teach,
}
import ../rules/almanac { deal }
import ../rules/dilemma { Dilemma }
import ../rules/samples {
  after_answers, after_handwritten_season, after_losing_season, after_winning_season, home_with,
}

with test_tabs

fn her_picks(tab: BrowserTab) -> List<Text> { tab.texts(css(".answers button:has(small) .order")) }

test "props show what she would do, and a lesson cures her of the goose" {
  tab = open_game(after_handwritten_season())
  expect remark(tab).ends_with("skimp on violet. The trick is to ask, “Is the goose here?”")
  expect her_picks(tab) == ["Favor Gilding", "Skimp", "Keep working"]
  tab.click("Goose")
  tab.type("Weekday", "Tuesday")
  expect her_picks(tab) == ["Favor Gilding", "Lay it on thick", "Stop for soup"]
  expect painted(tab, ".spread") == [true, false, false]
  expect tab.texts(css(".lit > .leaf b")) == her_picks(tab)
  expect drawn_tree(tab, :violet) == "(Is the goose here? Lay it on thick:2,3,6 Skimp:1,4,5,7)"

  teach(tab, "Skimp")
  expect drawn_tree(tab, :violet)
    == "(Is the inspector here? Lay it on thick:2,3,6 Skimp:1,4,5,7,L1)"
  expect remark(tab).ends_with("It must be because there was no inspector.")
  expect lessons_in_full(tab) == ["Lesson 1: Skimp", "Tuesday", "Goose"]
  expect tab.is_visible("2 lessons left before your train") and ledger(tab) == ["12", "12", "18"]

  tab.click(css(".case", text: "L1"))
  expect tab.texts(css("dialog li, dialog b"))
    == ["Tuesday", "Goose", "You chose to skimp on violet."]
}

test "a lesson that contradicts a storm overrules it, and she says so" {
  tab = open_game(after_handwritten_season())
  play(tab, ["Rent due", "Violet low"])
  teach(tab, "Paint for Sopping")
  expect remark(tab)
    == "But Storm 1 was just the same, and you did the opposite! I’ll go by the latest."
  expect tab.texts(css(".overruled")) == ["Storm 1 was overruled by an identical case."]
  expect her_picks(tab)[0] == "Paint for Sopping"
  expect tab.texts(css(".rule-town .leaf .case")).sorted() == ["2", "3", "4", "5", "6", "7", "L1"]
}

test "there are three lessons, and one that's taken back is forgotten" {
  tab = open_game(after_handwritten_season())
  before = drawn_tree(tab, :town)
  for order in ["Paint for Sopping", "Skimp", "Keep working"] { teach(tab, order) }
  expect tab.count(css(".answers button:disabled")) == 6 and drawn_tree(tab, :town) != before
  expect tab.is_visible("You’re out of lessons, unless you take one back.")
  tab.double_click("Take back lesson 1")
  expect lesson_titles(tab) == ["Lesson 1: Skimp", "Lesson 2: Keep working"]
  expect drawn_tree(tab, :town) == before and tab.is_visible("1 lesson left before your train")
}

test "the lesson that's taken back is the one whose button was pressed" {
  (button, left) = each(
    ("Take back lesson 2", "Lesson 1: Paint for Sopping, Lesson 2: Keep working"),
    ("Take back lesson 3", "Lesson 1: Paint for Sopping, Lesson 2: Skimp"),
  )
  tab = open_game(after_handwritten_season())
  for order in ["Paint for Sopping", "Skimp", "Keep working"] { teach(tab, order) }
  play(tab, [button])
  expect lesson_titles(tab).join(", ") == left
}

test "taking back a lesson restores the one that it overruled" {
  tab = open_game(after_handwritten_season())
  for order in ["Lay it on thick", "Skimp"] { teach(tab, order) }
  expect her_picks(tab)[1] == "Skimp" and tab.texts(css(".overruled s")) == ["Lesson 1"]
  play(tab, ["Take back lesson 2"])
  expect her_picks(tab)[1] == "Lay it on thick" and tab.texts(css(".overruled s")) == []
}

fn disabled_orders(tab: BrowserTab) -> List<Text> {
  tab.texts(css(".answers button:disabled .order"))
}

test "a lesson on the list can't be pressed again, even if it's overruled, until it's taken back" {
  tab = open_game(after_losing_season())
  tab.click("Rent due")
  for order in ["Favor Gilding", "Paint for Sopping"] { teach(tab, order) }
  expect disabled_orders(tab) == ["Favor Gilding", "Paint for Sopping"]
  expect tab.is_visible("1 lesson left before your train")
  tab.click("Kite")
  expect disabled_orders(tab) == []
  tab.click("Kite")

  play(tab, ["Take back lesson 1"])
  expect disabled_orders(tab) == ["Paint for Sopping"]
  teach(tab, "Favor Gilding")
  expect lesson_titles(tab) == ["Lesson 1: Paint for Sopping", "Lesson 2: Favor Gilding"]
}

test "what she saw has each lesson, until it's taken back" {
  tab = open_game(after_handwritten_season())
  teach(tab, "Stop for soup")
  tab.click("Kite")
  tab.type("Weekday", "Thursday")
  teach(tab, "Paint for Sopping")
  tab.click("What she saw")
  expect tab.texts(css("tbody tr"))[7..] == [
    "Lesson 1 Monday Nothing much – – Stop for soup",
    "Lesson 2 Thursday Kite Paint for Sopping – –",
  ]
  play(tab, ["Take back lesson 1"])
  expect tab.texts(css("tbody tr"))[7..] == ["Lesson 1 Thursday Kite Paint for Sopping – –"]
}

test "what she saw sorts its days as the week goes, and its cases as they happened" {
  tab = open_game(after_handwritten_season())
  teach(tab, "Skimp")
  play(tab, ["What she saw", "Day"])
  expect tab.texts(css("tbody td:nth-child(2)"))
    == ["Monday", "Monday", "Tuesday", "Tuesday", "Tuesday", "Friday", "Saturday", "Sunday"]
  tab.click("Case")
  expect tab.texts(css("tbody tr > :first-child"))[6..] == ["Storm 7", "Lesson 1"]
}

fn stakes(tab: BrowserTab, dilemma: Dilemma) -> List<Text> {
  tab.texts(css(".answers[aria-label='{dilemma.question}'] .entries span"))
}

test "the buttons show the staged storm's stakes, and there's no letter to rehearse at first" {
  tab = open_game(after_winning_season())
  expect tab.count(css(".rehearsals")) == 0
  expect stakes(tab, :town) == ["Purse +2", "Spirits −1", "Spirits +1", "Purse −2"]
  tab.click("Rent due")
  expect stakes(tab, :town) == ["Purse +4", "Spirits −1", "Spirits +1", "Purse −4"]
}

fn stage(tab: BrowserTab) -> List<Text> {
  tab.texts(css(".spread .weekday, .props [aria-pressed=true]"))
}

test "rehearsing a letter only sets the stage, and lessons given there win the Golden Brush" {
  tab = open_game(home_with([]))
  play(tab, [go_back, "Goose"])
  trees = Dilemma.all.map(it => drawn_tree(tab, it))
  saved = tab.stored(:local, "foreman")
  tab.click("The Shed Splitter")
  expect stage(tab)
    == ["Sunday", "Flood", "Violet low", "Inspector", "Wedding", "Crew tired", "Kite"]
  expect tab.value("Weekday") == "sunday" and tab.is_visible("3 lessons left before your train")
  expect Dilemma.all.map(it => drawn_tree(tab, it)) == trees
    and tab.stored(:local, "foreman") == saved
  expect stakes(tab, :violet) == ["Purse +3", "Good name −4", "Good name +4", "Purse −3"]

  teach(tab, "Skimp")
  tab.click("The Ladder Lifter")
  teach(tab, "Paint for Sopping")
  expect ledger(tab) == ["12", "21", "15"]
  come_home(tab)
  expect ledger(tab) == ["17", "20", "17"] and tab.is_visible("You’ve won the Golden Brush!")
  expect tab.is_visible("This is Try 2") and tab.is_visible("The best is Try 2, with a lead of 8.")
}

test "each letter's button stages the storm that the letter told of" {
  tab = open_game(home_with([]))
  var letters = List<(Text, List<Text>)>()
  for letter in 1..=5 {
    tab.click("Letter {letter}")
    letters.push((tab.texts(css(".letter h2"))[0], tab.texts(css(".letter .facts li"))))
  }

  play(tab, [go_back])
  for (title, facts) in letters {
    tab.click(title)
    expect stage(tab) == facts and tab.texts(css(".rehearsals [aria-pressed=true]")) == [title]
  }
}

test "her notebook comes straight after the lessons, and the tries after that" {
  tab = open_game(home_with([]))
  play(tab, [go_back])
  expect tab.count(css(".syllabus + .notebook + .tries")) == 1
}

test "with no trivia in her rules she's almost sure, and her notebook says how to read it" {
  tab = open_game(after_answers(deal(6), [true, false, false]))
  expect remark(tab) == "Go and pack! I’m almost sure that I understand everything."
  heading = css(".notebook > header > p")
  expect tab.texts(heading)
    == ["Gold marks this storm’s way through her rules. Press a number to see that case."]
  tab.click("What she saw")
  expect tab.texts(heading) == ["She learns from these cases, and from nothing else."]
}

// The open case's name and heading, and then its picture in words.
fn open_case(tab: BrowserTab) -> List<Text> {
  tab.texts(css("dialog .eyebrow, dialog h2")) + [tab.name_of(css("dialog .scene"))]
}

test "a lesson's case opens behind curtains, and a storm's with its rainbow" {
  curtains = css("dialog .scene > g[fill='#a8262f']")
  tab = open_game(after_winning_season())
  tab.click("Kite")
  teach(tab, "Skimp")
  tab.click(css(".rule-violet .case", text: "L1"))
  expect open_case(tab)
    == ["Lesson 1", "A storm that you staged", "The valley, with no rainbow yet"]
  expect tab.count(curtains) == 1

  play(tab, ["Close", css(".rule-violet .case", text: "3")])
  expect open_case(tab) == [
    "Storm 3",
    "The Long Grumble",
    "A whole rainbow over Upper Gilding, with a thread of violet",
  ]
  expect tab.count(curtains) == 0
}

test "a rehearsal shows as pressed just while its storm is on the stage" {
  pressed = css(".rehearsals [aria-pressed=true]")
  tab = open_game(home_with([]))
  play(tab, [go_back, "The Shed Splitter"])
  expect tab.texts(pressed) == ["The Shed Splitter"]
  tab.click("Kite")
  expect tab.texts(pressed) == []
  tab.click("Kite")
  expect tab.texts(pressed) == ["The Shed Splitter"]
}
