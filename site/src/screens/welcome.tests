import test_tabs { css, open_tab }
import ../helpers { apology, as_saved, open_game, open_save, play }
import ../rules/prize { Prize }
import ../rules/samples { after_handwritten_season, new_game }

with test_tabs

test "the title page says when a save can't be read, and a new season sets that text aside" {
  skipped_season = as_saved(new_game()).replace(`{"season":0}`, `"home"`)
  text = each(`{"game":`, "", `{"game":{}}`, skipped_season)
  tab = open_save(text)
  expect tab.is_visible(apology) and tab.stored(:local, "foreman") == text

  play(tab, ["Start the season"])
  expect tab.is_visible("Storm 1 of 7") and not tab.is_visible(apology)
  expect tab.stored(:local, "foreman.unread") == text
}

test "it doesn't say so when nothing was saved, even if an unreadable text was once set aside" {
  tab = open_tab("/")
  expect tab.is_visible("Start the season") and not tab.is_visible(apology)
  tab.store(:local, "foreman.unread", `{"game":`)
  tab.reload()
  expect tab.is_visible("Start the season") and not tab.is_visible(apology)
}

test "a tab that's in the middle of a game plays on if the save is spoiled, and saves it afresh" {
  tab = open_game(new_game())
  tab.store(:local, "foreman", `{"game":`, is_heard: each(true, false))
  play(tab, ["Favor Gilding"])
  tab.reload()
  expect tab.texts(css(".dilemma h3")) == ["Skimp on violet?"] and not tab.is_visible(apology)
}

test "the title page and the lessons explain the contest, with the lead that each prize needs" {
  tab = if each(true, false) { open_tab("/") } else { open_game(after_handwritten_season()) }
  [rules] = tab.texts(css(".contest")) else panic("it isn't explained once")
  expect rules.contains("Drabb & Sons") and rules.contains("lowest account")
  expect rules.words().list().filter_map(it => it.to_int()) == Prize.all.map(it => it.least_lead)
}
