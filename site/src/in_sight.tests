// What a press did is in sight, in any window from 320 by 568 up.
import test_tabs { BoundingBox, BrowserTab, css, in_row, open_blank_tab, wait }
import ./helpers {
  as_saved, come_home, go_back, lesson_titles, play, remark, tell_her, tries, use_them,
}
import ./rules/almanac { Almanac, deal }
import ./rules/dilemma { Dilemma }
import ./rules/game { Game }
import ./rules/samples {
  after_answers, after_winning_season, back_with, gone_on, home_with, lesson_in, new_game, retried,
  staged, taught,
}
import ./rules/storm { Fact, Storm, Weekday }
import ./state { pause_between_moves }

with test_tabs

type Device { width: Int, height: Int, has_touch: Bool = true }

const smallest = Device { width: 320, height: 568 }
const phones: List<Device> = [smallest, Device { width: 390, height: 664 }]

// The least height, at the least width, on each side of where the page goes to two columns, and at
// its widest.
const devices: List<Device> = [
  smallest,
  Device { width: 895, height: 568 },
  Device { width: 896, height: 568 },
  Device { width: 1400, height: 568, has_touch: false },
]

fn open_on(device: Device, game: Game) -> BrowserTab {
  tab = open_blank_tab()
  if device.has_touch { tab.add_touch_screen() }
  tab.resize(device.width, device.height)
  tab.store(:local, "foreman", as_saved(game))
  tab.visit("/")
  tab
}

fn Device.holds(self, box: BoundingBox) -> Bool {
  0.0 <= box.y <= F64(@height) - box.height and 0.0 <= box.x <= F64(@width) - box.width
}

// It's wholly inside the window, with nothing over it.
fn expect_in_sight(tab: BrowserTab, device: Device, target: Str) {
  box = tab.bounding_box(target)
  expect device.holds(box)

  // If something else is at a point, pointing there fails or scrolls. A test can't point at a
  // disabled button, so `expect_answered` looks at what's near one.
  if tab.is_disabled(target) { return }
  for y in [2.0, box.height / 2.0, box.height - 2.0] { tab.point_at(target, box.width / 2.0, y) }
  expect tab.bounding_box(target) == box
}

type Edge = top | bottom

// Scrolls until the button is just inside this edge, or as near as the page goes.
fn scroll_to_edge(tab: BrowserTab, device: Device, edge: Edge, button: Str) {
  tab.hover(button)
  box = tab.bounding_box(button)
  wanted = if edge == :top { 1.0 } else { F64(device.height) - box.height - 1.0 }
  tab.scroll_by(button, 0.0, box.y - wanted)
}

fn press_at(tab: BrowserTab, device: Device, edge: Edge, button: Str) {
  scroll_to_edge(tab, device, edge, button)
  play(tab, [button])
}

fn answer(order: Str) -> Text { css(".answers button", showing: order) }

fn expect_answered(tab: BrowserTab, device: Device, button: Str) {
  for target in [css(".remark p"), button] { expect_in_sight(tab, device, target) }
  expect tab.screen().split_text(remark(tab)).list().size == 2
  hers = tab.bounding_box(css(".remark"))
  expect not tab.bounding_boxes(css("button, select")).any(it => it.overlaps(hers))
}

fn expect_remark_under_picture(tab: BrowserTab) {
  picture = tab.bounding_box(css(".spread > figure"))
  expect 0.0 <= tab.bounding_box(css(".iris")).y - picture.y - picture.height <= 16.0
}

test "going back from home shows the lessons from the top of the page" {
  set_time_limit(2m)
  phone = phones[1]
  tab = open_on(phone, after_winning_season())
  come_home(tab)
  expect tab.texts(css(".tries h3")) == ["Your 1 try so far"]
  scroll_to_edge(tab, phone, :bottom, go_back)
  expect not phone.holds(tab.bounding_box(css("h1")))
  play(tab, [go_back])
  expect tab.bounding_box(css("html")).y == 0.0
  expect_in_sight(tab, phone, css("h1"))
  expect_remark_under_picture(tab)

  play(tab, ["The Shed Splitter", answer("Skimp")])
  come_home(tab)
  expect tab.texts(css(".tries h3")) == ["Your 2 tries so far"]
}

test "on a phone, her answer to a staged lesson is in sight, and so is its button" {
  set_time_limit(2m)
  phone = phones[each(0, 1)]
  tab = open_on(phone, after_winning_season())
  press_at(tab, phone, :bottom, answer("Keep working"))
  expect remark(tab) == "I knew you’d work through supper. You’re very logical."
  expect_answered(tab, phone, answer("Keep working"))
}

test "so is her answer to being told, and a long one after that" {
  set_time_limit(2m)
  phone = phones[each(0, 1)]
  tab = open_on(phone, after_winning_season())
  press_at(tab, phone, :bottom, tell_her)
  expect remark(tab)
    == "Never mind the goose? Very well. I won’t give it a thought, however it looks at me."
  expect_answered(tab, phone, tell_her)

  for prop in ["Violet low", "Wedding"] { tab.click(prop) }
  press_at(tab, phone, :bottom, answer("Lay it on thick"))
  expect remark(tab)
    == "Oh! I didn’t think you’d lay the violet on thick. "
      + "It must be because it was Monday, there was no kite and there was no goose."
  expect_answered(tab, phone, answer("Lay it on thick"))
}

test "her answer is clear of the notice that the game couldn't be saved" {
  set_time_limit(2m)
  tab = open_on(smallest, after_winning_season())
  tab.set_storage_full(true)
  for button in [answer("Keep working"), tell_her] {
    press_at(tab, smallest, :bottom, button)
    expect tab.has_text(css("[role=alert]"), "couldn't be saved")
    expect_answered(tab, smallest, button)
  }
}

// Each of her nine cases for this dilemma differs from a plain Monday in one way, and has the other
// answer. So a third lesson on a plain Monday takes nine reasons, which is the most that she can
// give.
fn before_longest_answer(dilemma: Dilemma, is_yes: Bool) -> Game {
  var storms = List.filled(8, Storm {})
  for at, fact in Fact.all { storms[at].set(fact, true) }
  storms.push(Storm { day: :wednesday })
  game = after_answers(Almanac { ..deal(6), season: storms[..7] }, [not is_yes])
  back_with(gone_on(game, 6), storms[7..].map(storm => staged(storm, dilemma, not is_yes)))
}

test "her longest answer is in sight with a button of any row, from either edge of the window" {
  set_time_limit(5m)
  device = devices[each(0..devices.size)]
  (dilemma, is_yes) = each((Dilemma.town, false), (Dilemma.violet, false), (Dilemma.supper, true))
  tab = open_on(device, before_longest_answer(dilemma, is_yes))
  for edge in Edge.all {
    for button in [answer(dilemma.order(is_yes)), tell_her] {
      press_at(tab, device, edge, button)
      expect button == tell_her or remark(tab).split(',').list().size == 8
      expect_answered(tab, device, button)
      play(tab, ["Take back lesson 3"])
    }
  }
}

fn expect_list_in_sight(tab: BrowserTab, device: Device, titles: List<Text>) {
  expect lesson_titles(tab) == titles
  for title in titles { expect_in_sight(tab, device, css(".lesson", showing: title)) }
  expect_in_sight(tab, device, "Go on vacation")
  expect tab.is_focused(css(".syllabus"))
}

test "on a phone, the list and the way out are in sight once a try's lessons are used" {
  set_time_limit(2m)
  phone = phones[each(0, 1)]
  game = retried(home_with([]), [lesson_in(2, :violet, true), lesson_in(4, :town, false)])
  tab = open_on(phone, back_with(game, []))
  play(tab, [in_row("Try 2", use_them)])
  expect_list_in_sight(tab, phone, ["Lesson 1: Skimp", "Lesson 2: Paint for Sopping"])
  play(tab, [tell_her, in_row("Try 1", use_them), "Replace my lessons"])
  expect_list_in_sight(tab, phone, [])
}

fn busiest_storm() -> Storm {
  var storm = Storm {}
  for fact in Fact.all { storm.set(fact, true) }
  storm
}

test "the tallest list is in sight, whether or not it asked, and so is a short one after it" {
  set_time_limit(5m)
  device = devices[each(0..devices.size)]
  days = [Weekday.wednesday, Weekday.thursday, Weekday.saturday]
  tallest = days.map(day => staged(Storm { ..busiest_storm(), day }, :town, false))
  game = retried(home_with(tallest), [lesson_in(2, :violet, true)])
  is_asked = each(false, true)
  tab = open_on(device, back_with(game, if is_asked { [:never_mind_the_goose] } else { [] }))

  play(tab, [in_row("Try 1", use_them)])
  if is_asked { play(tab, ["Replace my lessons"]) }
  expect_list_in_sight(tab, device, List.filled_by(3, at => "Lesson {at + 1}: Paint for Sopping"))
  play(tab, [in_row("Try 2", use_them)])
  expect_list_in_sight(tab, device, ["Lesson 1: Skimp"])
}

fn cross(number: Int) -> Text { "Take back lesson {number}" }

fn seven_buttons() -> List<Text> {
  Dilemma.all.flat_map(it => [true, false].map(is_yes => answer(it.order(is_yes)))) + [tell_her]
}

// Takes back a lesson with its cross at this edge. These are in sight before and after, and
// haven't moved by as much as a pixel.
fn take_back(tab: BrowserTab, device: Device, edge: Edge, number: Int, buttons: [Text]) {
  scroll_to_edge(tab, device, edge, cross(number))
  for button in buttons { expect_in_sight(tab, device, button) }
  before = buttons.map(it => tab.bounding_box(it).y)
  play(tab, [cross(number)])
  for at, button in buttons {
    expect (tab.bounding_box(button).y - before[at]).abs() < 1.0
    expect_in_sight(tab, device, button)
  }
}

test "the seven buttons stay in sight when the only lesson is taken back, to be given again" {
  set_time_limit(2m)
  device = each(
    phones[0],
    phones[1],
    Device { width: 895, height: 568 },
    Device { width: 768, height: 1024 },
    Device { width: 1280, height: 600, has_touch: false },
  )
  tab = open_on(device, after_winning_season())
  play(tab, [answer("Keep working")])
  take_back(tab, device, :bottom, 1, seven_buttons())
  expect tab.count(css(".lesson")) == 0
  expect remark(tab)
    == "Go and pack! I know just when to favor Gilding. The trick is to ask, “Is a kite flying?”"
  expect_remark_under_picture(tab)

  play(tab, [answer("Keep working")])
  expect remark(tab) == "I knew you’d work through supper. You’re very logical."
  expect_answered(tab, device, answer("Keep working"))
}

test "they stay in sight when telling her is taken back" {
  set_time_limit(2m)
  phone = phones[each(0, 1)]
  tab = open_on(phone, after_winning_season())
  play(tab, [tell_her])
  expect tab.count(css(".told")) == 1
  take_back(tab, phone, :bottom, 1, seven_buttons())
  expect tab.count(css(".told")) == 0
}

test "the buttons that gave three lessons stay in sight as each is taken back" {
  set_time_limit(2m)
  phone = phones[each(0, 1)]
  tab = open_on(phone, after_winning_season())
  buttons = [answer("Skimp"), answer("Keep working"), tell_her]
  play(tab, [buttons[0], buttons[1], buttons[2]])
  for number in [3, 1, 1] { take_back(tab, phone, :bottom, number, buttons) }
  expect tab.count(css(".lesson")) == 0
}

test "the seven buttons stay in sight when a try's lesson is taken back, and nothing is asked" {
  set_time_limit(2m)
  phone = phones[each(0, 1)]
  tab = open_on(phone, back_with(retried(home_with([]), [lesson_in(2, :violet, true)]), []))
  before = (tries(tab), tab.texts(css(".taught")))
  play(tab, [in_row("Try 2", use_them)])
  take_back(tab, phone, :bottom, 1, seven_buttons())
  expect tab.count(css(".lesson, dialog")) == 0
  expect before.0.size == 2 and (tries(tab), tab.texts(css(".taught"))) == before
}

test "the way out stays in sight when the only lesson is taken back at the top of the window" {
  set_time_limit(2m)
  phone = phones[each(0, 1)]
  tab = open_on(phone, after_winning_season())
  play(tab, [answer("Keep working")])
  take_back(tab, phone, :top, 1, ["Go on vacation"])
  expect tab.count(css(".lesson")) == 0
}

// Each is a game, and the number of the lesson to take back. Between them they empty the list of
// its shortest and tallest lessons, shorten it, and free a lesson while her longest answer goes.
fn lessons_to_take_back() -> List<(Game, Int)> {
  longest = taught(before_longest_answer(:supper, true), [staged(Storm {}, :supper, true)])
  [
    (taught(after_winning_season(), [:never_mind_the_goose]), 1),
    (back_with(home_with([]), [staged(busiest_storm(), :town, false)]), 1),
    (taught(after_winning_season(), [lesson_in(2, :violet, true), :never_mind_the_goose]), 1),
    (longest, 3),
  ]
}

// Leaves the target within a pixel of this edge, or as near as the page goes.
fn scroll_flush(tab: BrowserTab, device: Device, edge: Edge, target: Str) {
  // A test's long scroll can overshoot, so a short one follows it.
  for _ in 0..2 {
    box = tab.bounding_box(target)
    overhang = box.y + box.height - F64(device.height)
    tab.scroll_by(css("main"), 0.0, if edge == :top { box.y.floor() } else { overhang.ceil() })
  }

  expect device.holds(tab.bounding_box(target))
}

test "wherever the page is scrolled to, taking back a lesson leaves in sight each button that was" {
  set_time_limit(5m)
  device = (devices + [Device { width: 600, height: 900 }])[each(0..=devices.size)]
  (game, number) = lessons_to_take_back()[each(0..4)]
  tab = open_on(device, game)
  way_out = if game.lessons.size == 1 { ", .syllabus > .primary" } else { "" }
  buttons = css(".answers button, .telling button{way_out}")
  landmarks = [answer("Favor Gilding"), tell_her, css(".remark"), cross(number), "Go on vacation"]

  // A key does the pressing, since that works even when the cross is out of sight.
  for landmark in landmarks {
    for edge in Edge.all {
      tab.store(:local, "foreman", as_saved(game))
      tab.focus(cross(number))
      scroll_flush(tab, device, edge, landmark)
      before = tab.bounding_boxes(buttons)
      tab.press("enter")
      wait(pause_between_moves)
      expect tab.count(css(".lesson")) == game.lessons.size - 1
      for at, after in tab.bounding_boxes(buttons) {
        if device.holds(before[at]) { expect device.holds(after) }
      }
    }
  }
}

test "a press that's ignored does no harm if another tab has left the lessons altogether" {
  set_time_limit(2m)
  game = back_with(home_with([]), [lesson_in(2, :violet, true)])
  away = as_saved(gone_on(game, 1))
  tab = open_on(smallest, game)
  button = each("Replace my lessons", tell_her, "Take back lesson 1")
  is_asked = button == "Replace my lessons"
  if is_asked { play(tab, [use_them]) }
  tab.store(:local, "foreman", away, is_heard: is_asked)
  play(tab, [button])
  expect tab.stored(:local, "foreman") == away and tab.is_visible("Letter 1")
  expect tab.count(css("dialog, [role=alert]")) == 0
}

const letter_tabs = css("[aria-label=Letters] [role=tab]")

// Every tab of every row shows whole, and the page is no wider than its window.
fn expect_whole_tabs(tab: BrowserTab, device: Device) {
  for box in tab.bounding_boxes(css("[role=tab]")) {
    expect box.x >= 0.0 and box.x + box.width <= F64(device.width)
  }

  expect not tab.overflows_horizontally(css("html, [role=tablist], [role=tab]"))
}

fn expect_open(tab: BrowserTab, device: Device, label: Str, title: Str) {
  expect tab.texts(letter_tabs) == List.filled_by(5, at => "Letter {at + 1}")
  expect tab.attribute(label, "aria-selected") == "true"
    and tab.texts(css(".letter h2"))[0] == title
  expect_whole_tabs(tab, device)
}

test "all five letters' tabs show whole on a narrow phone, on vacation and at home" {
  set_time_limit(2m)
  phone = Device { width: each(320, 360), height: 568 }
  tab = open_on(phone, gone_on(after_winning_season(), 4))
  play(tab, ["Open the next letter"])
  expect_open(tab, phone, "Letter 5", "The Big One")
  play(tab, ["Take the train home"])
  expect_open(tab, phone, "Letter 5", "The Big One")
  tab.click("Letter 1")
  expect_open(tab, phone, "Letter 1", "The Turnip Hail")
  tab.click("Letter 5")
  expect_open(tab, phone, "Letter 5", "The Big One")
}

test "no tab on any screen is cut off, at any width" {
  set_time_limit(5m)
  games = [new_game(), after_winning_season(), gone_on(after_winning_season(), 5), home_with([])]
  tab = open_on(Device { ..smallest, has_touch: each(true, false) }, games[each(0..games.size)])
  for width in List.filled_by(16, at => 320 + 8 * at) + [600, 895, 896, 1400] {
    tab.resize(width, smallest.height)
    expect_whole_tabs(tab, Device { ..smallest, width })
  }
}
