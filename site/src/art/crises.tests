import test_tabs { css }
import ../helpers { open_game }
import ../rules/almanac { deal }
import ../rules/samples { after_answers, gone_on }

with test_tabs

const crises: List<Text> = ["turnip-hail", "split-shed", "upward-rain", "whirlwind", "big-one"]

test "each drawing shows its own crisis, clear of the rainbow over either town" {
  set_time_limit(2m)
  tab = open_game(gone_on(after_answers(deal(6), [each(true, false), false, true]), 6))
  for at, crisis in crises {
    expect tab.count(css(".gallery > :nth-child({at + 1}) .crisis > .{crisis}")) == 1
    tab.click("Letter {at + 1}")
    drawn = tab.bounding_box(css(".letter .crisis > .{crisis}"))
    expect not drawn.overlaps(tab.bounding_box(css(".letter .rainbow")))
    expect tab.name_of(css(".letter .scene")).ends_with(describe_crisis(at))
  }
}

test "a staged storm has no crisis" {
  expect open_game(after_answers(deal(6), [true])).count(css(".crisis")) == 0
}
