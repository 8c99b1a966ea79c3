// Follows the marks on her letters from one try to the next, on the page.
import random { Rng }
import test_tabs { BrowserTab, css }
import ./app
import ./helpers {
  drawn_tree, go_back, go_on, open_game, open_save, play, say_yes_all_season, teach,
}
import ./older_saves { eight_marks }
import ./rules/dilemma { Dilemma }
import ./rules/samples { after_losing_season }

with test_tabs

const first_marks: List<Text> = ["", "town supper", "town supper", "town supper", "town supper"]

fn checkbox(dilemma: Dilemma) -> Text { css(".report-{dilemma.name} input") }

// The marks on the letter that's open, as in "town supper".
fn marks(tab: BrowserTab) -> Text {
  Dilemma.all.filter(it => tab.is_checked(checkbox(it))).map(it => it.name).join(" ")
}

// Goes from the lessons to the homecoming, and returns the marks that each letter arrived with.
fn take_vacation(tab: BrowserTab) -> List<Text> {
  var arrived = List<Text>()
  for _ in 0..5 {
    go_on(tab)
    arrived.push(marks(tab))
  }

  go_on(tab)
  arrived
}

fn let_stand(tab: BrowserTab) -> Text { tab.texts(css(".findings dd"))[0] }

// The foreman gives no lesson, and marks the town and supper in letters 2 to 5.
fn after_first_try() -> BrowserTab {
  tab = open_game(after_losing_season())
  go_on(tab)
  for _ in 2..=5 {
    go_on(tab)
    tab.click(checkbox(:town))
    tab.click(checkbox(:supper))
  }

  go_on(tab)
  expect let_stand(tab) == "7"
  tab
}

test "the same decisions arrive marked again after going back, and after a reload" {
  set_time_limit(2m)
  tab = after_first_try()
  play(tab, [go_back])
  expect tab.is_visible("Stage a lesson") and tab.count(css("dialog")) == 0
  tab.reload()
  expect take_vacation(tab) == first_marks and let_stand(tab) == "7"
  expect tab.is_visible("She did just what she thinks you taught her")
}

// Monday, with only the rent due, which turns her town answers in letters 2 to 5.
fn retry_with_rent_lesson(tab: BrowserTab) {
  play(tab, [go_back, "Rent due"])
  teach(tab, "Favor Gilding")
  expect drawn_tree(tab, :town).starts_with("(Is the rent due? ")
}

fn retry_without_it(tab: BrowserTab) { play(tab, [go_back, "Take back lesson 1"]) }

fn check_that_marks_wait(tab: BrowserTab) {
  retry_with_rent_lesson(tab)
  expect take_vacation(tab) == ["", "supper", "supper", "supper", "supper"]
  expect let_stand(tab) == "11"
  tab.reload()
  retry_without_it(tab)
  expect take_vacation(tab) == first_marks and let_stand(tab) == "7"
}

test "a mark waits while she gives the other answer, and shows when the old one comes back" {
  set_time_limit(2m)
  check_that_marks_wait(after_first_try())
}

test "a mark stays on an answer for which her reasons have changed" {
  set_time_limit(2m)
  tab = after_first_try()
  tab.click("Letter 1")
  tab.click(checkbox(:town))
  expect tab.has_text(css(".report-town"), "it wasn’t Sunday")
  expect tab.texts(css(".report-town b")) == ["paint for Sopping"]

  retry_with_rent_lesson(tab)
  expect take_vacation(tab) == ["town", "supper", "supper", "supper", "supper"]
  expect let_stand(tab) == "10"
  tab.click("Letter 1")
  expect tab.has_text(css(".report-town"), "the rent wasn’t due")
  expect tab.texts(css(".report-town b")) == ["paint for Sopping"]
}

test "unticking a mark removes it for good, and marking her other answer replaces one that waits" {
  set_time_limit(2m)
  tab = after_first_try()
  retry_with_rent_lesson(tab)
  for _ in 1..=2 { go_on(tab) }
  tab.click(checkbox(:supper))
  tab.click(checkbox(:town))
  expect marks(tab) == "town" and tab.texts(css(".report-town b")) == ["paint for Sopping"]
  for _ in 0..4 { go_on(tab) }
  expect let_stand(tab) == "11"

  retry_without_it(tab)
  expect take_vacation(tab) == ["", "", "town supper", "town supper", "town supper"]
  expect let_stand(tab) == "9"
}

test "an older save opens with its marks, which last until a new season" {
  set_time_limit(2m)
  tab = open_save(eight_marks)
  expect let_stand(tab) == "7"
  for letter, expected in first_marks {
    tab.click("Letter {letter + 1}")
    expect marks(tab) == expected
  }

  check_that_marks_wait(tab)
  play(tab, ["Play another season", "Start a new season"])
  say_yes_all_season(tab)
  expect take_vacation(tab) == ["", "", "", "", ""] and let_stand(tab) == "15"
}

// Takes back the last try's lesson, if it had one, and may contradict her in a new storm.
fn change_lessons(tab: BrowserTab, edit rng: Rng) {
  if tab.count(css(".lesson")) > 0 { return play(tab, ["Take back lesson 1"]) }
  tab.click(rng.sample(["Rent due", "Wedding"], 1)[0])
  group = ".answers[aria-label='{rng.sample([Dilemma.town, :supper], 1)[0].question}']"
  play(tab, [css("{group} button:not(:has(small))")])
}

test "a decision arrives marked just if it's the one that was last objected to, on any try" {
  set_time_limit(5m)
  var rng = random.new(each(0..3))
  tab = open_game(after_losing_season())

  // What she had done when each box was last ticked, in her letter's words.
  var diary = Map<(Int, Dilemma), Text>()
  for _ in 0..3 {
    var standing = 0
    for letter in 0..5 {
      go_on(tab)
      for dilemma in Dilemma.all {
        deed = tab.texts(css(".report-{dilemma.name} b"))[0]
        is_marked = diary.get((letter, dilemma)) == deed
        expect tab.is_checked(checkbox(dilemma)) == is_marked
        if rng.chance(0.4) {
          tab.click(checkbox(dilemma))
          if is_marked {
            _ = diary.swap_remove((letter, dilemma))
          } else {
            diary[(letter, dilemma)] = deed
          }
        }

        if diary.get((letter, dilemma)) != deed { standing += 1 }
      }
    }

    go_on(tab)
    expect let_stand(tab) == "{standing}"
    play(tab, [go_back])
    change_lessons(tab, edit rng)
    tab.reload()
  }
}
