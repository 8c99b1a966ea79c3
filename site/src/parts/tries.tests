import test_tabs { css, in_row, open_tab, wait }
import ../helpers {
  as_saved, best_try, come_home, fall_behind, go_back, lesson_titles, open_game, play,
  say_yes_all_season, this_try, tries, use_them,
}
import ../rules/game { Game }
import ../rules/samples { after_winning_season, gone_on, home_with, lesson_in, retried, staged }
import ../rules/storm { Storm, Weekday }

with test_tabs

fn three_tries() -> Game {
  lessons = [lesson_in(2, :violet, true), lesson_in(4, :town, false)]
  retried(retried(home_with([]), lessons), lessons.reversed())
}

const three_rows: List<Text> = [
  "Try 3, 8, Golden Brush",
  "Try 2, 8, Golden Brush",
  "Try 1, 4, Silver Brush",
]

test "there's no try until the foreman has come home" {
  tab = open_game(after_winning_season())
  expect tab.count(css(".tries")) == 0
  come_home(tab)
  expect tries(tab) == ["Try 1, 4, Silver Brush"] and this_try(tab) == ["This is Try 1"]
  expect tab.texts(css(".taught")) == ["No lessons"] and best_try(tab) == ["Try 1"]
}

test "tries are listed newest first, and one's lessons can be used again" {
  set_time_limit(2m)
  tab = open_game(three_tries())
  expect tries(tab) == three_rows
    and best_try(tab) == ["Try 2"]
    and this_try(tab) == ["This is Try 3"]
  expect tab.is_visible("The best is Try 2, with a lead of 8.") and tab.count(use_them) == 0
  skimp = "Skimp: Sunday, Flood, Violet low, Inspector, Wedding, Crew tired, Kite"
  sopping = "Paint for Sopping: Friday, Rent due, Inspector, Goose"
  expect tab.texts(css(".taught li")) == [sopping, skimp, skimp, sopping]

  play(tab, [go_back, in_row("Try 2", use_them)])
  expect lesson_titles(tab) == ["Lesson 1: Skimp", "Lesson 2: Paint for Sopping"]
  expect tries(tab) == three_rows and best_try(tab) == ["Try 2"] and tab.count(css("dialog")) == 0
  tab.reload()
  come_home(tab)
  expect this_try(tab) == ["This is Try 2"] and tries(tab) == three_rows

  play(tab, [go_back, in_row("Try 1", use_them)])
  expect tab.count(css(".lesson")) == 0 and tab.is_visible("3 lessons left before your train")
}

test "the tries last until the foreman agrees to a new season, which has none" {
  set_time_limit(2m)
  tab = open_game(three_tries())
  play(tab, ["Play another season", "Cancel"])
  expect tries(tab) == three_rows
  play(tab, ["Play another season", "Start a new season"])
  say_yes_all_season(tab)
  expect tab.is_visible("Stage a lesson") and tab.count(css(".tries, .rehearsals")) == 0
}

test "a tab that has fallen behind loses none of the tries that another has made" {
  var behind = home_with([]), ahead = three_tries()
  behind.play(:rewind)
  ahead.play(:rewind)
  tab = open_game(behind)
  fall_behind(tab, ahead)
  play(tab, [each(use_them, "Go on vacation")])
  expect tab.stored(:local, "foreman") == as_saved(ahead) and tries(tab) == three_rows
}

test "a try that one tab comes home from, and another goes back from, is listed once" {
  first = open_game(gone_on(after_winning_season(), 5))
  second = open_tab("/")
  first.click("Take the train home")
  second.click(go_back)
  wait(1s)
  expect tries(first) == ["Try 1, 4, Silver Brush"] and tries(second) == tries(first)
}

test "every try is listed, however many there are" {
  set_time_limit(2m)
  var game = home_with([])
  for day in Weekday.all {
    for letter in 1..=5 {
      storm = Storm { ..game.almanac.vacation[letter - 1], day }
      game = retried(game, [staged(storm, :supper, true)])
    }
  }

  expect open_game(game).texts(css(".tries .try")) == List.filled_by(36, at => "Try {36 - at}")
}

test "the tries, the rehearsals and the scores fit a phone" {
  set_time_limit(2m)
  tab = open_game(three_tries())
  tab.resize(each(320, 360), 700)
  for _ in 0..2 {
    expect not tab.overflows_horizontally(css("html"))
    expect not tab.overflows_horizontally(css(".scoreboard")) and tries(tab) == three_rows
    expect not tab.overflows_horizontally(css(".tries .scroller"))
    if tab.count(go_back) == 1 { play(tab, [go_back]) }
  }

  play(tab, ["The Big One", in_row("Try 1", use_them)])
  expect tab.count(css(".lesson")) == 0
}

test "no screen breaks under random clicks once there are tries" {
  set_time_limit(5m)
  var game = three_tries()
  game.play(:rewind)
  open_game(game).run_random_steps(60)
}
