// Plays the example in README.md, which has to work as shown on whatever weather is dealt.
import test_tabs { BrowserTab, css, open_tab }
import ./app
import ./helpers { go_back, influence, open_game, play, teach, this_try }
import ./rules/almanac { deal }
import ./rules/game { Game }
import ./rules/record
import ./rules/samples { after_answers, gone_on, retried, staged }

with test_tabs

fn play_example(tab: BrowserTab) {
  for storm in 1..=7 {
    play(tab, ["Favor Gilding", "Lay it on thick", "Stop for soup"])
    play(tab, [if storm < 7 { "Next storm" } else { "End the season" }])
  }

  play(tab, ["Go on vacation"])
  for _ in 0..4 { play(tab, ["Open the next letter"]) }
  play(tab, ["Take the train home"])
  expect tab.is_visible("Your lead is 0")

  play(tab, [go_back, "The Shed Splitter"])
  expect tab.count(css(".rule-violet .question")) == 0
  teach(tab, "Skimp")
  expect tab.count(css(".rule-violet .question")) > 0

  play(tab, ["Go on vacation", "Open the next letter"])
  expect tab.has_text(css(".report-violet"), "skimp on violet, as you did in Lesson 1")
  expect tab.is_visible("Without your lessons, I’d have laid it on thick.")
  play(tab, [css(".report-violet button", text: "Lesson 1")])
  expect tab.is_visible("A storm that you staged")
  play(tab, ["Close"])

  for _ in 0..3 { play(tab, ["Open the next letter"]) }
  play(tab, ["Take the train home"])
  expect this_try(tab) == ["This is Try 2"]
  expect influence(tab).ends_with("Your lead without them is 0.")
}

test "the example works from the title page" {
  set_time_limit(2m)
  tab = open_tab("/")
  play(tab, ["Start the season"])
  play_example(tab)
}

test "it works on other weather too" {
  set_time_limit(2m)
  play_example(open_game(Game(deal(each(0..4)))))
}

test "on any weather, she skimps in its second letter and cites its lesson" (seed: Int) {
  almanac = deal(seed)
  first_try = gone_on(after_answers(almanac, [true, false, false]), 6)
  second_try = retried(first_try, [staged(almanac.vacation[1], :violet, true)])
  decision = record.decision(second_try, 1, :violet)
  expect decision.answer and not decision.path.is_empty()
  expect record.origin_of(decision.precedent.number) == :lesson(0)
}
