// "Use these lessons" asks before it drops a lesson that no try has.
import test_tabs { BrowserTab, css, in_row, open_tab, wait }
import ./app
import ./helpers {
  as_saved, come_home, fall_behind, go_back, lesson_titles, open_game, play, teach, tell_her, tries,
  use_them,
}
import ./rules/game { Lesson }
import ./rules/samples { back_with, home_with, lesson_in, retried }

with test_tabs

const agree = "Replace my lessons"
const skimp = lesson_in(2, :violet, true)
const sopping = lesson_in(4, :town, false)
const both: List<Text> = ["Lesson 1: Skimp", "Lesson 2: Paint for Sopping"]
const two_rows: List<Text> = ["Try 2, 8, Golden Brush", "Try 1, 4, Silver Brush"]

fn question(tab: BrowserTab) -> List<Text> { tab.texts(css("dialog h2")) }

fn use_try(tab: BrowserTab, number: Int) { play(tab, [in_row("Try {number}", use_them)]) }

test "it asks before it drops two untried lessons, and no longer once they've been tried" {
  set_time_limit(2m)
  tab = open_game(home_with([]))
  play(tab, [go_back, "The Shed Splitter"])
  teach(tab, "Skimp")
  tab.click("The Ladder Lifter")
  teach(tab, "Paint for Sopping")
  use_try(tab, 1)
  expect question(tab) == ["Lose 2 untried lessons?"]
  expect tab.texts(css("dialog button")).sorted() == ["Cancel", agree]
  play(tab, ["Cancel"])
  expect lesson_titles(tab) == both
  tab.reload()
  expect lesson_titles(tab) == both

  come_home(tab)
  expect tries(tab) == two_rows
  play(tab, [go_back])
  use_try(tab, 1)
  expect question(tab) == [] and lesson_titles(tab) == []
  use_try(tab, 2)
  expect question(tab) == [] and lesson_titles(tab) == both
}

test "telling her counts as an untried lesson, and a new order doesn't" {
  set_time_limit(2m)
  tab = open_game(back_with(retried(home_with([]), [skimp, sopping]), [skimp, sopping]))
  play(tab, [tell_her])
  use_try(tab, 2)
  expect question(tab) == ["Lose 1 untried lesson?"]
  tab.press("escape")
  expect question(tab) == [] and lesson_titles(tab) == both + ["Lesson 3: Never mind the goose"]
  expect tab.count(css(".told")) == 1
  use_try(tab, 2)
  play(tab, [agree])
  expect lesson_titles(tab) == both and tab.count(css(".told")) == 0 and tries(tab) == two_rows

  play(tab, ["Take back lesson 1", "The Shed Splitter"])
  teach(tab, "Skimp")
  expect lesson_titles(tab) == ["Lesson 1: Paint for Sopping", "Lesson 2: Skimp"]
  use_try(tab, 1)
  expect question(tab) == [] and lesson_titles(tab) == []
}

test "a yes is ignored if another tab has played since it was asked" {
  first = open_game(back_with(home_with([]), [skimp]))
  second = open_tab("/")
  use_try(first, 1)
  play(second, [tell_her])
  play(first, [agree])
  expect lesson_titles(first) == ["Lesson 1: Skimp", "Lesson 2: Never mind the goose"]
  expect lesson_titles(second) == lesson_titles(first) and question(first) == []
}

test "it counts just the lessons that are in no try, whichever try is used" {
  set_time_limit(2m)

  // These differ from `skimp` in just the answer, the dilemma and the storm.
  near = [lesson_in(2, :violet, false), lesson_in(2, :town, true), lesson_in(1, :violet, true)]
  goose = Lesson.never_mind_the_goose
  (lessons, asked) = each<(List<Lesson>, List<Text>)>(
    ([], []),
    ([goose, skimp, sopping], []),
    ([skimp, near[0], goose], ["Lose 1 untried lesson?"]),
    ([near[1], sopping, near[2]], ["Lose 2 untried lessons?"]),
    (near, ["Lose 3 untried lessons?"]),
  )
  tab = open_game(back_with(retried(home_with([skimp]), [sopping, goose]), lessons))
  use_try(tab, each(1, 2))
  expect question(tab) == asked
}

test "a tab that has missed another's lesson doesn't drop it, whether or not it asks" {
  lessons = each<List<Lesson>>([], [skimp])
  ahead = back_with(home_with([]), lessons + [sopping])
  tab = open_game(back_with(home_with([]), lessons))
  fall_behind(tab, ahead)
  use_try(tab, 1)
  if not lessons.is_empty() { play(tab, [agree]) }
  expect tab.stored(:local, "foreman") == as_saved(ahead)
    and lesson_titles(tab).size == lessons.size + 1
}

test "a press just after a yes makes no move" {
  tab = open_game(back_with(home_with([skimp]), [sopping]))
  use_try(tab, 1)
  wait(1s)
  tab.click(agree)
  tab.click("Take back lesson 1")
  expect lesson_titles(tab) == ["Lesson 1: Skimp"]
}
