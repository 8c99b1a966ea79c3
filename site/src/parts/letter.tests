import test_tabs { css }
import ../helpers { changes, come_home, influence, open_game, open_save }
import ../older_saves { repeated_lesson }
import ../rules/samples { after_winning_season, gone_on, home_with, lesson_in, taught }

with test_tabs

test "with no lesson, no letter says that one changed anything" {
  tab = open_game(home_with([]))
  expect changes(tab) == ["", "", "", "", ""]
  expect influence(tab) == "You gave no lesson."
}

test "a lesson that changes nothing is still a lesson" {
  tab = open_game(home_with([lesson_in(2, :violet, false)]))
  expect influence(tab) == "Your lessons changed 0 decisions. Your lead without them is 4."
}

test "her letters say which answers the lessons changed, and the homecoming counts them" {
  tab = open_game(home_with([lesson_in(2, :violet, true), lesson_in(4, :town, false)]))
  expect changes(tab) == ["town violet", "violet", "town violet", "town", "violet"]
  expect influence(tab) == "Your lessons changed 7 decisions. Your lead without them is 4."
}

test "a letter names the other answer as soon as it comes" {
  game = taught(after_winning_season(), [lesson_in(2, :violet, true)])
  tab = open_game(gone_on(game, 2))
  expect tab.texts(css(".report-violet b")) == ["skimp on violet"]
  expect tab.texts(css(".second-thought")) == ["Without your lessons, I’d have laid it on thick."]
}

test "a decision doesn't count as changed if only her reasons are" {
  tab = open_save(repeated_lesson)
  come_home(tab)
  expect changes(tab) == ["", "town", "town", "town", "town"]
  expect influence(tab) == "Your lessons changed 4 decisions. Your lead without them is −4."

  // With no lessons, she says here that it wasn't Sunday.
  tab.click("Letter 1")
  expect tab.has_text(css(".report-town"), "the rent wasn’t due")
}
