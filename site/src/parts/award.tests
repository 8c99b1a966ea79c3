import test_tabs { BrowserTab, css }
import ../helpers { drabbs, ledger, open_game }
import ../rules/almanac { deal }
import ../rules/dilemma { Dilemma }
import ../rules/game { Lesson }
import ../rules/samples {
  after_answers, after_losing_season, after_winning_season, gone_on, home_with, lesson_in,
}

with test_tabs

// The drawing's name, and then the words beside it.
fn award(tab: BrowserTab) -> List<Text> {
  [tab.name_of(css(".award svg"))] + tab.texts(css(".award h2, .won, .next"))
}

test "with no lesson the lead is 4, and marking every decision changes nothing" {
  set_time_limit(2m)
  tab = open_game(home_with([]))
  silver: List<Text> = [
    "The Silver Brush",
    "Your lead is 4",
    "You’ve won the Silver Brush!",
    "You’re 4 short of the Golden Brush.",
  ]
  expect award(tab) == silver and tab.is_focused(css(".award h2"))
  for letter in 1..=5 {
    tab.click("Letter {letter}")
    for it in Dilemma.all { tab.click(css(".report-{it.name} input")) }
  }

  expect tab.texts(css(".findings dd"))[0] == "0" and award(tab) == silver
}

// Comes home with these lessons, and reads back our ledger and the award.
fn outcome(lessons: [Lesson]) -> Text {
  tab = open_game(home_with(lessons))
  (ledger(tab) + award(tab)).join(" | ")
}

test "each brush is won from its least lead to its greatest" {
  expect outcome([lesson_in(1, :violet, true), lesson_in(4, :supper, false)])
    == "21 | 10 | 19 | The Bronze Brush | Your lead is 1 | You’ve won the Bronze Brush! | You’re 3 short of the Silver Brush."
  expect outcome([lesson_in(2, :violet, true), lesson_in(4, :violet, true)])
    == "31 | 12 | 15 | The Bronze Brush | Your lead is 3 | You’ve won the Bronze Brush! | You’re 1 short of the Silver Brush."
  expect outcome([
    lesson_in(1, :violet, true), lesson_in(1, :supper, true), lesson_in(4, :supper, false),
  ])
    == "21 | 16 | 17 | The Silver Brush | Your lead is 7 | You’ve won the Silver Brush! | You’re 1 short of the Golden Brush."
  expect outcome([lesson_in(2, :violet, true), lesson_in(4, :town, false)])
    == "17 | 20 | 17 | The Golden Brush | Your lead is 8 | You’ve won the Golden Brush! | There’s no higher prize."
}

test "copying Drabb ties with him, and he gloats" {
  tab = open_game(gone_on(after_answers(deal(6), [true, false, false]), 6))
  expect ledger(tab) == ["17", "12", "9"] and drabbs(tab) == ["17", "12", "9"]
  expect award(tab) == [
    "Drabb, gloating",
    "Your lead is 0",
    "There’s no prize, and Drabb has come to gloat.",
    "You’re 1 short of the Bronze Brush.",
  ]
}

test "a lead can be below 0" {
  tab = open_game(gone_on(after_losing_season(), 6))
  expect tab.texts(css(".award h2, .next"))
    == ["Your lead is −4", "You’re 5 short of the Bronze Brush."]
}
