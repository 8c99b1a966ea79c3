import test_tabs { BrowserTab, css }
import ../helpers { drabbs, go_back, go_on, ledger, open_game, play }
import ../rules/almanac { deal }
import ../rules/samples { after_answers, after_winning_season, gone_on }

with test_tabs

fn scores(tab: BrowserTab) -> List<Text> { tab.texts(css(".score")) }

fn lowest(tab: BrowserTab, firm: Str) -> List<Text> { tab.texts(css(".{firm} .lowest dt")) }

test "Drabb answers when the foreman does, and takes it back too" {
  tab = open_game(Game(deal(6)))
  play(tab, ["Paint for Sopping"])
  expect ledger(tab) == ["3", "5", "8"] and drabbs(tab) == ["7", "5", "2"]
  expect tab.texts(css(".firm")) == ["You Score 3", "Drabb & Sons Score 2"]
  expect lowest(tab, "ours") == ["Purse"] and lowest(tab, "drabbs") == ["Spirits"]

  play(tab, ["Take that back"])
  expect ledger(tab) == ["5", "5", "5"] and drabbs(tab) == ["5", "5", "5"]
  expect lowest(tab, "ours") == ["Purse", "Good name", "Spirits"]
}

test "Drabb keeps pace with the newest letter, and goes back with the foreman" {
  tab = open_game(after_winning_season())
  expect ledger(tab) == ["12", "21", "15"] and drabbs(tab) == ["14", "9", "9"]
  expect scores(tab) == ["12", "9"] and lowest(tab, "drabbs") == ["Good name", "Spirits"]

  play(tab, ["Go on vacation", "Open the next letter", "Letter 1"])
  expect drabbs(tab) == ["12", "11", "8"]
  for _ in 0..4 { go_on(tab) }
  expect ledger(tab) == ["13", "36", "15"] and drabbs(tab) == ["17", "12", "9"]
  expect scores(tab) == ["13", "9"]

  play(tab, [go_back])
  expect drabbs(tab) == ["14", "9", "9"]
}

test "a score can be below 0" {
  tab = open_game(gone_on(after_answers(deal(6), [false, true, true]), 6))
  expect ledger(tab) == ["−7", "−2", "1"] and scores(tab) == ["−7", "9"]
}
