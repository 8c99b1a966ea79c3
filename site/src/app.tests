import test_tabs { BrowserTab, css, open_tab, wait }
import ./helpers {
  as_saved, drawn_tree, fall_behind, go_on, ledger, open_game, painted, play, remark,
}
import ./rules/almanac { Almanac, deal }
import ./rules/dilemma { Dilemma }
import ./rules/game { Move, Objection }
import ./rules/samples {
  after_handwritten_season, after_winning_season, gone_on, new_game, staged, taught,
}
import ./rules/storm { Fact, Storm }

with test_tabs

test "the title page shows a whole rainbow" {
  tab = open_tab("/")
  expect tab.texts(css("h1")) == ["While the Foreman’s Away"]
  expect tab.count(css(".before-supper .band")) == 7 and tab.count(css(".after-supper .band")) == 7
}

test "a game starts, and outlasts a reload" {
  tab = open_tab("/")
  play(tab, ["Start the season", "Favor Gilding"])
  before = tab.screen()
  tab.reload()
  expect tab.screen() == before and tab.texts(css(".dilemma h3")) == ["Skimp on violet?"]
}

test "play goes on while the browser's storage is full, and is saved once there's room" {
  tab = open_game(new_game())
  tab.set_storage_full(true)
  play(tab, ["Favor Gilding", "Skimp"])
  expect tab.has_text(css("[role=alert]"), "couldn't be saved")
  tab.set_storage_full(false)
  play(tab, ["Keep working"])
  tab.reload()
  expect painted(tab, ".spread") == [true, true, true]
}

fn progress(tab: BrowserTab) -> List<Text> {
  tab.texts(css("[aria-label=Progress] [aria-current=step]"))
}

test "Iris introduces herself, the dilemmas are counted, and the progress bar follows the game" {
  tab = open_game(Game(deal(6)))
  expect remark(tab)
    == "Don’t mind me. I’ll just watch, and work out your reasons in my notebook below."
  for at, answer in after_winning_season().answers {
    expect tab.texts(css(".dilemma .eyebrow")) == ["{at % 3 + 1} of 3"]
    expect progress(tab) == ["Season"]
    play(tab, [Dilemma.all[at % 3].order(answer)])
    if at % 3 == 2 { go_on(tab) }
  }

  expect progress(tab) == ["Lessons"]
  for _ in 1..=5 {
    go_on(tab)
    expect progress(tab) == ["Letters"]
  }

  go_on(tab)
  expect progress(tab) == ["Home"]
}

test "each answer shows in the picture, the story and the ledger" {
  tab = open_game(new_game())
  expect tab.texts(css(".spread .facts li")) == ["Monday", "Rent due", "Violet low"]
  expect tab.texts(css(".entries span")) == ["Purse +4", "Spirits −1", "Spirits +1", "Purse −4"]
  expect tab.has_text(css(".dilemma"), "The landlord wants his rent.")
  expect tab.count(css(".rainbow")) == 0
  play(tab, ["Paint for Sopping", "Lay it on thick", "Keep working"])
  expect painted(tab, ".spread") == [false, false, true] and tab.count(css(".wobbly")) == 0
  expect ledger(tab) == ["−2", "9", "5"]
  expect tab.texts(css(".outcomes li")) == [
    "Sopping cheered. The landlord took the good ladder.",
    "The violet was magnificent. The peddler has bought a second horse.",
    "It was finished by moonrise. The soup had grown a skin.",
  ]

  play(tab, ["Next storm", "Favor Gilding", "Skimp", "Stop for soup"])
  expect painted(tab, ".spread") == [true, true, false]
  expect ledger(tab) == ["1", "3", "6"]
  expect tab.texts(css(".ours .ledger dt")) == ["Purse", "Good name", "Spirits"]
  expect tab.texts(css(".outcomes li")) == [
    "Sopping watched from its rooftops. Nobody’s mother is speaking to us.",
    "The inspector counted six and a bit, and then he saw the full jar.",
    "The crew ate, and slept like puppies. The gap has been remarked on.",
  ]

  play(tab, ["Take that back", "Keep working"])
  expect ledger(tab) == ["1", "7", "−2"] and tab.count(css(".wobbly")) == 1
}

test "the picture has just the facts of its storm" (storm: Storm) {
  set_time_limit(5m)
  tab = open_game(Game(Almanac { ..new_game().almanac, season: List.filled(7, storm) }))
  expect Fact.all.filter(fact => tab.count(css(".scene .fact-{fact.name}")) == 1) == storm.facts()
  expect tab.has_text(css(".scene .weekday"), storm.day.label)
}

test "a double click settles only one dilemma" {
  tab = open_game(new_game())
  tab.double_click(css(".choices .yes"))
  expect tab.texts(css(".dilemma h3")) == ["Skimp on violet?"]
}

test "a press just after the season starts settles nothing" {
  tab = open_tab("/")
  tab.click("Start the season")
  tab.click("Favor Gilding")
  expect tab.texts(css(".dilemma h3")) == ["Favor the town that paid?"]
}

test "two tabs play the same game" {
  first = open_game(new_game())
  second = open_tab("/")
  first.click("Favor Gilding")
  second.click("Skimp")
  wait(1s)
  expect ledger(first) == ["12", "3", "4"] and first.screen() == second.screen()
}

test "a tab that has fallen behind files no answer under a dilemma that it didn't show" {
  tab = open_game(new_game())
  var ahead = new_game()
  ahead.play(:answer(false))
  fall_behind(tab, ahead)
  play(tab, ["Favor Gilding"])
  expect tab.stored(:local, "foreman") == as_saved(ahead)

  // It has caught up by now, so its next move counts.
  play(tab, ["Lay it on thick"])
  ahead.play(:answer(false))
  expect tab.stored(:local, "foreman") == as_saved(ahead)
}

test "a tab that has fallen behind doesn't mark a decision that she no longer makes" {
  tab = open_game(gone_on(after_handwritten_season(), 3))
  retaught = taught(after_handwritten_season(), [staged(Storm { goose: true }, :violet, true)])
  fall_behind(tab, gone_on(retaught, 3))
  expect tab.texts(css(".report-violet b")) == ["lay the violet on thick"]
  tab.click(css(".report-violet input"))
  expect tab.stored(:local, "foreman") == as_saved(gone_on(retaught, 3))
  expect tab.texts(css(".report-violet b")) == ["skimp on violet"]
  expect not tab.is_checked(css(".report-violet input"))
}

test "a title page that has fallen behind doesn't erase the season that another tab began" {
  tab = open_tab("/")
  fall_behind(tab, after_handwritten_season())
  play(tab, ["Start the season"])
  expect tab.stored(:local, "foreman") == as_saved(after_handwritten_season())
  expect tab.is_visible("Stage a lesson")
}

test "a question that was left open doesn't erase the season that another tab has begun since" {
  first = open_game(after_handwritten_season())
  second = open_tab("/")
  play(first, ["Start over"])
  play(second, ["Start over", "Start a new season", "Favor Gilding", "Skimp"])
  play(first, ["Start a new season"])
  expect second.texts(css(".dilemma h3")) == ["Work through supper?"]
}

test "a new season replaces just the game that was on show when it was asked for" {
  set_time_limit(2m)
  shown = each(
    new_game(),
    after_handwritten_season(),
    gone_on(after_handwritten_season(), 3),
    gone_on(after_handwritten_season(), 6),
  )
  var theirs = copy shown
  theirs.play(
    each(
      Move.answer(true),
      Move.go_on,
      Move.teach(staged(Storm {}, :town, true)),
      Move.object(Objection { letter: 0, dilemma: :town, answer: true }, true),
      Move.rewind,
    )
  )

  tab = open_game(shown)
  play(tab, ["Start over"])
  tab.store(:local, "foreman", as_saved(theirs), is_heard: each(true, false))
  play(tab, ["Start a new season"])
  is_kept = tab.stored(:local, "foreman") == as_saved(theirs)
  expect is_kept == (theirs != shown)
}

test "a case that another tab takes back is no longer shown" {
  first = open_game(new_game())
  second = open_tab("/")
  play(first, ["Favor Gilding", css(".case")])
  expect first.texts(css("dialog b")) == ["You chose to favor Gilding."]
  play(second, ["Take that back"])
  expect first.texts(css("dialog b")) == []
  play(second, ["Favor Gilding"])
  expect first.texts(css("dialog b")) == []
}

test "starting over asks first" {
  tab = open_game(new_game())
  play(tab, ["Favor Gilding", "Start over", "Cancel"])
  expect ledger(tab) == ["9", "5", "4"]
  play(tab, ["Start over", "Start a new season"])
  expect ledger(tab) == ["5", "5", "5"]
}

test "a saved game that skipped its season isn't believed" {
  tab = open_game(new_game())
  saved = tab.stored(:local, "foreman") else panic("it was just saved")
  tab.store(:local, "foreman", saved.replace(`{"season":0}`, `"home"`))
  tab.reload()
  expect tab.is_visible("Start the season")
}

test "a saved game with the same mark 20 times isn't believed" {
  tab = open_game(gone_on(after_handwritten_season(), 6))
  saved = tab.stored(:local, "foreman") else panic("it was just saved")
  times = each(1, 20)
  marks = List.filled(times, `{"letter":0,"dilemma":"town","answer":true}`).join(",")
  tab.store(:local, "foreman", saved.replace(`"objections":[]`, `"objections":` + "[{marks}]"))
  tab.reload()
  if times == 1 {
    expect tab.texts(css(".findings dd")) == ["14", "10"]
  } else {
    expect tab.is_visible("Start the season")
  }
}

test "the notebook grows as Iris watches, and she says what she makes of it" {
  tab = open_game(new_game())
  expect tab.count(css(".rule .blank")) == 3
  play(tab, ["Favor Gilding"])
  expect remark(tab) == "So we always favor Gilding. This job is easier than I thought!"
  expect drawn_tree(tab, :town) == "Favor Gilding:1" and tab.count(css(".rule .blank")) == 2

  play(tab, ["Skimp", "Keep working", "Next storm"])
  expect remark(tab) == "By my rules, you’re about to favor Gilding. No pressure."
  play(tab, ["Favor Gilding"])
  expect remark(tab) == "I knew you’d favor Gilding. I’m getting the hang of you."
  play(tab, ["Lay it on thick"])
  expect remark(tab).ends_with("lay the violet on thick. It must be because the goose was here.")
  expect drawn_tree(tab, :violet) == "(Is the goose here? Lay it on thick:2 Skimp:1)"
  expect tab.texts(css(".rule-violet .lit > .edge, .rule-violet .lit > .leaf b"))
    == ["yes", "Lay it on thick"]

  play(tab, ["Take that back"])
  expect drawn_tree(tab, :violet) == "Skimp:1"
}

test "the notebook lists what she saw, and each number opens its case" {
  tab = open_game(new_game())
  tab.click("What she saw")
  expect tab.is_visible("She hasn’t seen anything yet.")
  play(tab, ["Favor Gilding", "Lay it on thick", "Keep working", "Next storm", "Paint for Sopping"])
  tab.click(css(".rule-violet .case"))
  expect tab.texts(css("dialog h2, dialog b"))
    == ["The First Drizzle", "You chose to lay the violet on thick."]
  expect tab.texts(css("dialog .facts li")) == ["Monday", "Rent due", "Violet low"]
  expect painted(tab, "dialog") == [true, false, true]

  play(tab, ["Close", "What she saw"])
  expect tab.texts(css("tbody td, tbody th")).chunks(6).map(row => row.join(" | ")) == [
    "Storm 1 | Monday | Rent due, Violet low | Favor Gilding | Lay it on thick | Keep working",
    "Storm 2 | Tuesday | Flood, Inspector, Crew tired, Goose | Paint for Sopping | – | –",
  ]
}

test "every screen fits a phone, and a new letter is shown from its top" {
  set_time_limit(2m)
  tab = open_game(new_game())
  tab.resize(360, 700)
  expect not tab.overflows_horizontally(css("html"))

  later = open_game(after_handwritten_season())
  later.resize(360, 700)
  for _ in 0..6 {
    expect not later.overflows_horizontally(css("html"))
    go_on(later)
    expect later.bounding_box(css("h1")).y >= 0.0
  }

  expect later.is_visible("Home again") and not later.overflows_horizontally(css("html"))
}
