// Plays whole games on the page, and checks the deputy against the test's own diary of what was
// pressed. All that's known of her is read from the screen, and none of her code is used.
import random { Rng }
import test_tabs { BrowserTab, css }
import ./app
import ./helpers { open_game, painted, play }
import ./rules/almanac { deal }
import ./rules/game { Game }
import ./rules/samples { after_season, gone_on, new_game }

with test_tabs

const dilemmas: List<Text> = ["town", "violet", "supper"]
const yes_orders: List<Text> = ["Favor Gilding", "Skimp", "Keep working"]
const no_orders: List<Text> = ["Paint for Sopping", "Lay it on thick", "Stop for soup"]
const yes_deeds: List<Text> = ["favor Gilding", "skimp on violet", "work through supper"]

type DiaryEntry { name: Text, facts: List<Text>, dilemma: Int, is_yes: Bool }

fn order(dilemma: Int, is_yes: Bool) -> Text {
  if is_yes { yes_orders[dilemma] } else { no_orders[dilemma] }
}

// A question is about a fact if it has all of that fact's words, as "Is the rent due?" does.
fn is_so(question: Str, facts: [Text]) -> Bool {
  facts.any(
    fact => fact.lower_ascii().words().list().all(word => question.lower_ascii().contains(word))
  )
}

// Follows a tree in the notebook as a reader would, and returns the selector of the leaf.
fn follow(tab: BrowserTab, dilemma: Int, facts: [Text]) -> Text {
  var branch = ".rule-{dilemmas[dilemma]} .tree > .branch"
  while tab.texts(css("{branch} > .question")) is [question] {
    reply = if is_so(question, facts) { "yes" } else { "no" }
    branch += " > .if-{reply}"
    expect tab.texts(css("{branch} > .edge")) == [reply]
  }

  "{branch} > .leaf"
}

fn play_season(tab: BrowserTab, edit rng: Rng, edit diary: List<DiaryEntry>) {
  for storm in 1..=7 {
    facts = tab.texts(css(".spread .facts li"))
    for dilemma in 0..3 {
      is_yes = rng.chance(0.5)
      play(tab, [order(dilemma, is_yes)])
      diary.push(DiaryEntry { name: "Storm {storm}", facts, dilemma, is_yes })
    }

    play(tab, [css("main .primary")])
  }
}

// The third lesson contradicts the second.
fn give_lessons(tab: BrowserTab, edit rng: Rng, edit diary: List<DiaryEntry>) {
  dilemma = rng.below(3)
  for lesson in 1..=3 {
    if lesson < 3 {
      tab.click(css(".props button:nth-of-type({rng.between(1, 8)})"))
    }

    var facts = tab.texts(css(".props [aria-pressed=true]"))
    facts.insert(0, "Monday")
    is_yes = lesson == 2
    play(tab, [css(".answers span", text: order(dilemma, is_yes))])
    diary.push(DiaryEntry { name: "Lesson {lesson}", facts, dilemma, is_yes })
  }
}

fn check_letter(tab: BrowserTab, diary: [DiaryEntry]) {
  facts = tab.texts(css(".letter .facts li"))
  for dilemma in 0..3 {
    leaf = follow(tab, dilemma, facts)
    is_yes = tab.texts(css(".report b"))[dilemma] == yes_deeds[dilemma]
    expect tab.texts(css("{leaf}[aria-current=true] b")) == [order(dilemma, is_yes)]
    expect painted(tab, ".drawing")[dilemma] == is_yes

    name = tab.texts(css(".report button"))[dilemma]
    cited = diary.first_where(it => it.name == name and it.dilemma == dilemma)
    expect cited is some(case)
      and case.is_yes == is_yes
      and follow(tab, dilemma, case.facts) == leaf
  }

  expect tab.count(css(".lit > .leaf")) == 3
}

test "the drawn rules explain what was pressed, and every letter follows them" {
  set_time_limit(5m)
  seed = each(0..6)
  var rng = random.new(seed), diary = List<DiaryEntry>()
  tab = open_game(Game(deal(seed)))
  play_season(tab, edit rng, edit diary)
  give_lessons(tab, edit rng, edit diary)

  for entry in diary {
    latest =
      diary.last_where(it => it.dilemma == entry.dilemma and it.facts == entry.facts) else entry
    leaf = follow(tab, entry.dilemma, entry.facts)
    expect tab.texts(css("{leaf} b")) == [order(entry.dilemma, latest.is_yes)]
  }

  for _ in 0..5 {
    play(tab, [css("main .primary")])
    check_letter(tab, diary)
  }
}

test "no screen breaks under random clicks" {
  set_time_limit(5m)
  games = [new_game(), after_season(), gone_on(after_season(), 3), gone_on(after_season(), 6)]
  open_game(games[each(0..4)]).run_random_steps(60)
}
