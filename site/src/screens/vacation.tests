import test_tabs { BrowserTab, css, wait }
import ../helpers { ledger, open_game, painted, play }
import ../rules/dilemma { Dilemma }
import ../rules/game { StormNumber }
import ../rules/samples {
  after_handwritten_season, after_season_of, after_winning_season, gone_on, new_game, staged,
}

with test_tabs

fn deeds(tab: BrowserTab) -> List<Text> { tab.texts(css(".report b")) }

test "her letters follow her rules, cite the closest cases and move the ledger" {
  tab = open_game(after_handwritten_season())
  play(tab, ["Go on vacation"])
  expect deeds(tab) == ["favor Gilding", "skimp on violet", "work through supper"]
  expect painted(tab, ".drawing") == [true, true, true] and ledger(tab) == ["17", "12", "16"]

  play(tab, ["Open the next letter"])
  expect tab.texts(css(".letter .facts li")) == ["Tuesday", "Flood", "Inspector", "Wedding"]
  expect tab.count(css(".drawing .fact-wedding")) == 1
    and tab.count(css(".drawing .fact-goose")) == 0
  expect tab.texts(css("figcaption"))
    == ["An unfinished rainbow over Little Sopping, with a thread of violet."]
  expect deeds(tab) == ["paint for Sopping", "skimp on violet", "stop for soup"]
  expect tab.texts(css(".report button")) == ["Storm 7", "Storm 7", "Storm 2"]
  expect tab.texts(css(".report-violet p")) == [
    "Then the paint. As there was no goose, I told the crew to skimp on violet, as you did in Storm 7. "
      + "Pip whispered that this time the inspector was here, so I showed him the notebook. "
      + "The inspector counted six and a bit, and then he saw the full jar.",
  ]
  expect tab.texts(css(".report-violet .entries span")) == ["Purse +1", "Good name −4"]
  expect painted(tab, ".drawing") == [false, true, false] and ledger(tab) == ["16", "5", "20"]

  tab.click(css(".report-supper button"))
  expect tab.texts(css("dialog h2, dialog b"))
    == ["The Umbrella Snatcher", "You chose to stop for soup."]
  expect tab.has_text(css("dialog"), "There’s a leg to go, and the crew is dead tired.")
}

test "all five letters come before the train, and their drawings hang at home" {
  tab = open_game(after_handwritten_season())
  var captions = List<Text>()
  for letter in 0..5 {
    play(tab, [if letter == 0 { "Go on vacation" } else { "Open the next letter" }])
    captions.append(tab.texts(css(".letter figcaption")))
  }

  play(tab, ["Take the train home"])
  expect captions.size == 5 and tab.texts(css(".gallery figcaption")) == captions
}

test "an earlier letter can be read again, and keeps its marks" {
  tab = open_game(gone_on(after_handwritten_season(), 2))
  tab.click(css(".report-violet input"))
  tab.click("Letter 1")
  expect not tab.is_checked(css(".report-violet input")) and ledger(tab) == ["16", "5", "20"]
  expect tab.texts(css(".lit > .leaf b")) == ["Favor Gilding", "Skimp", "Keep working"]

  play(tab, ["Open the next letter"])
  expect tab.texts(css(".letter h2")) == ["The Upward Rain"]
  tab.reload()
  tab.click("Letter 2")
  expect tab.is_checked(css(".report-violet input"))
    and not tab.is_checked(css(".report-town input"))
}

test "a letter has the crew's complaints and a postscript, and the line about its coming stays" {
  waiter = "A waiter brings this one down to the beach. It smells of smoke."
  tab = open_game(after_winning_season())
  play(tab, ["Go on vacation", "Open the next letter"])
  expect tab.is_visible(waiter)
  for words in [
    "Big Nell said that this time there was a flood, but I didn’t see the connection.",
    "Old Tam grumbled that this time there was a wedding, but a rule is a rule.",
    "P.S. Your chair is now mostly orange.",
  ] {
    expect tab.has_text(css(".letter"), words)
  }

  tab.click("Letter 1")
  expect tab.texts(css(".letter h2")) == ["The Turnip Hail"] and tab.is_visible(waiter)
}

test "a mark counts during the pause after a move, and another move doesn't" {
  letters = css("[aria-label=Letters] [role=tab]")
  tab = open_game(after_winning_season())
  tab.click("Go on vacation")
  tab.click(css(".report-town input"))
  tab.click("Open the next letter")
  expect tab.is_checked(css(".report-town input")) and tab.texts(letters) == ["Letter 1"]

  wait(1s)
  expect tab.texts(letters) == ["Letter 1"]
  tab.click("Open the next letter")
  expect tab.texts(letters) == ["Letter 1", "Letter 2"]
  tab.reload()
  tab.click("Letter 1")
  expect tab.is_checked(css(".report-town input"))
}

test "she doesn't write that you always do what you once didn't" {
  var game = after_season_of(new_game().almanac, (number, _) => [number != 1, true, true])
  game.play(:teach(staged(game.almanac.season[0], :town, true)))
  tab = open_game(gone_on(game, 1))
  expect tab.texts(css(".overruled s")) == ["Storm 1"]
  expect tab.has_text(css(".report-violet"), "As you always do, I told the crew to skimp")
  expect tab.has_text(
    css(".report-town"),
    "Since you always do in the end, I knew to favor Gilding",
  )
}

test "she writes that you always do something just if she never saw you do otherwise" (
  answers: [Bool; 3],
  slips: List<(StormNumber, Dilemma, Bool)>,
) {
  set_time_limit(5m)

  // The foreman has one answer for each dilemma, but slips now and then, and may put a slip right.
  var game = after_season_of(new_game().almanac, (number, _) => Dilemma.all.map(dilemma => {
    has_slipped = slips.any(it => it.0 + 1 == number and it.1 == dilemma)
    answers[Int(dilemma)] != has_slipped
  }))

  for (number, dilemma, is_put_right) in slips {
    if not is_put_right { continue }
    storm = game.almanac.season[number]
    game.play(:teach(staged(storm, dilemma, answers[Int(dilemma)])))
  }

  tab = open_game(gone_on(game, 1))
  tab.click("What she saw")
  for dilemma in Dilemma.all {
    seen = Set.of(tab.texts(css("tbody td")).filter(it => it == dilemma.yes or it == dilemma.no))
    expect tab.has_text(css(".report-{dilemma.name}"), "you always do, ") == (seen.size == 1)
  }
}
