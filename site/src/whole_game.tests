// Plays whole games on the page, and checks the deputy against the test's own diary of what was
// pressed. All that's known of her is read from the screen, and none of her code is used.
import random { Rng }
import test_tabs { BrowserTab, css }
import ./app
import ./helpers { go_on, open_game, painted, play }
import ./rules/almanac { deal }
import ./rules/game { Game }
import ./rules/samples { after_handwritten_season, gone_on, new_game }

with test_tabs

const dilemmas: List<Text> = ["town", "violet", "supper"]
const yes_orders: List<Text> = ["Favor Gilding", "Skimp", "Keep working"]
const no_orders: List<Text> = ["Paint for Sopping", "Lay it on thick", "Stop for soup"]
const yes_deeds: List<Text> = ["favor Gilding", "skimp on violet", "work through supper"]
const no_deeds: List<Text> = ["paint for Sopping", "lay the violet on thick", "stop for soup"]

const headings: List<Text> = [
  "Favor the town that paid?",
  "Skimp on violet?",
  "Work through supper?",
]

type DiaryEntry { name: Text, facts: List<Text>, dilemma: Int, is_yes: Bool }

fn order(dilemma: Int, is_yes: Bool) -> Text {
  if is_yes { yes_orders[dilemma] } else { no_orders[dilemma] }
}

// A question is about a fact if it has all of that fact's words, as "Is the rent due?" does.
fn is_so(question: Str, facts: [Text]) -> Bool {
  facts.any(
    fact => fact.lower_ascii().words().list().all(word => question.lower_ascii().contains(word))
  )
}

// The questions on a way down a tree, and the selector of the leaf that it ends on.
type Way { questions: List<Text>, leaf: Text }

// Follows a tree in the notebook as a reader would.
fn follow(tab: BrowserTab, dilemma: Int, facts: [Text]) -> Way {
  var branch = ".rule-{dilemmas[dilemma]} .tree > .branch", questions = List<Text>()
  while tab.texts(css("{branch} > .question")) is [question] {
    questions.push(question)
    reply = if is_so(question, facts) { "yes" } else { "no" }
    branch += " > .if-{reply}"
    expect tab.texts(css("{branch} > .edge")) == [reply]
  }

  Way { questions, leaf: "{branch} > .leaf" }
}

const weekdays: List<Text> = [
  "Monday", "Tuesday", "Wednesday", "Thursday", "Friday", "Saturday", "Sunday",
]

const props: List<Text> = [
  "Rent due", "Flood", "Violet low", "Inspector", "Wedding", "Crew tired", "Goose", "Kite",
]

// The one weekday or fact that a question or a reason is about.
fn subject(words: Str) -> Text {
  [only] = (weekdays + props).filter(it => is_so(words, [it])) else panic("can't read: {words}")
  only
}

// Whether a reason such as "there was no flood" is true of a storm that has these facts.
fn is_true(reason: Str, facts: [Text]) -> Bool {
  facts.has(subject(reason)) != (reason.contains(" no ") or reason.contains("n’t "))
}

// What follows the first of these openings that a text has, up to `end`.
fn between(text: Str, openings: [Str], end: Str) -> Text? {
  opening = try openings.first_where(it => text.contains(it))
  (try text.cut_text(opening).1).cut_text(end).0
}

fn play_season(tab: BrowserTab, edit rng: Rng, edit diary: List<DiaryEntry>) {
  for storm in 1..=7 {
    facts = tab.texts(css(".spread .facts li"))
    for dilemma in 0..3 {
      is_yes = rng.chance(0.5)
      play(tab, [order(dilemma, is_yes)])
      diary.push(DiaryEntry { name: "Storm {storm}", facts, dilemma, is_yes })
    }

    go_on(tab)
  }
}

// The third lesson contradicts the second. Telling her is no case, so it isn't in the diary.
fn give_lessons(tab: BrowserTab, edit rng: Rng, edit diary: List<DiaryEntry>, tells_her: Bool) {
  dilemma = rng.below(3)
  for lesson in 1..=3 {
    if tells_her and lesson == 1 {
      play(tab, [css(".telling button")])
      expect not tab.texts(css(".question")).has("Is the goose here?")
      continue
    }

    if lesson < 3 {
      tab.click(css(".props button:nth-of-type({rng.between(1, 8)})"))
    }

    var facts = tab.texts(css(".props [aria-pressed=true]"))
    facts.insert(0, "Monday")
    is_yes = lesson == 2
    play(tab, [css(".answers .order", text: order(dilemma, is_yes))])
    diary.push(DiaryEntry { name: "Lesson {lesson}", facts, dilemma, is_yes })
  }
}

fn check_trees(tab: BrowserTab, diary: [DiaryEntry]) {
  expect dilemmas.flat_map(it => tab.texts(css(".rule-{it} h3"))) == headings
  var standing = 0
  for entry in diary {
    latest =
      diary.last_where(it => it.dilemma == entry.dilemma and it.facts == entry.facts) else entry
    leaf = follow(tab, entry.dilemma, entry.facts).leaf
    expect tab.texts(css("{leaf} b")) == [order(entry.dilemma, latest.is_yes)]

    // A case is either on its leaf or struck out, and there are no others in either place.
    if entry.is_yes == latest.is_yes {
      standing += 1
      expect tab.texts(css("{leaf} [aria-label='{entry.name}']"))
        == [entry.name.replace("Storm ", "").replace("Lesson ", "L")]
    } else {
      expect tab.texts(css(".rule-{dilemmas[entry.dilemma]} .overruled s")).has(entry.name)
    }
  }

  expect tab.count(css(".leaf .case")) == standing
  expect tab.count(css(".overruled")) == diary.size - standing
}

fn check_logbook(tab: BrowserTab, diary: [DiaryEntry]) {
  var rows = Map<Text, List<Text>>()
  for entry in diary {
    facts = if entry.facts.size == 1 { "Nothing much" } else { entry.facts[1..].join(", ") }
    edit row = rows.get_or_insert(entry.name, [entry.name, entry.facts[0], facts, "–", "–", "–"])
    row[3 + entry.dilemma] = order(entry.dilemma, entry.is_yes)
  }

  tab.click("What she saw")
  expect tab.texts(css("thead th"))
    == ["Case", "Day", "What was going on", "Town", "Violet", "Supper"]
  expect tab.texts(css("tbody td, tbody th")) == rows.values().flat_map(row => row)
  tab.click("Her rules")
}

// She gives a true reason for each question on her way. Once she has named the day, she leaves out
// the days that it wasn't.
fn check_reasons(report: Str, way: Way, facts: [Text], has_wavered: Bool) {
  because =
    between(report, [". Since ", ". As ", ". Seeing that "], ", I ") else panic("no reasons")
  if way.questions.is_empty() {
    expect because == if has_wavered { "you always do in the end" } else { "you always do" }
    return
  }

  var asked = way.questions.map(it => subject(it))
  today = facts[0]
  if asked.has(today) { asked.retain(it => it == today or not weekdays.has(it)) }
  listed = because.replace(" and ", ", ")
  reasons = listed.split_text(", ").list()
  expect reasons.map(it => subject(it)) == asked
  for reason in reasons { expect is_true(reason, facts) }
}

fn check_citation(tab: BrowserTab, cited: DiaryEntry) {
  deed = if cited.is_yes { yes_deeds[cited.dilemma] } else { no_deeds[cited.dilemma] }
  report = ".report-{dilemmas[cited.dilemma]}"
  expect tab.texts(css("{report} b")) == [deed]
  tab.click(css("{report} button"))
  expect tab.texts(css("dialog .eyebrow, dialog li, dialog b"))
    == [cited.name] + cited.facts + ["You chose to {deed}."]
  tab.click("Close")
}

fn check_caption(tab: BrowserTab, facts: [Text]) {
  drawn = painted(tab, ".drawing")
  town = if drawn[0] { "Upper Gilding" } else { "Little Sopping" }
  violet = if drawn[1] { "a thread" } else { "plenty" }
  finished = if facts.has("Crew tired") { "A wobbly" } else { "A whole" }
  shape = if drawn[2] { finished } else { "An unfinished" }
  expect tab.texts(css("figcaption")) == ["{shape} rainbow over {town}, with {violet} of violet."]
}

fn check_letter(tab: BrowserTab, diary: [DiaryEntry]) {
  facts = tab.texts(css(".letter .facts li"))
  for dilemma in 0..3 {
    way = follow(tab, dilemma, facts)
    is_yes = tab.texts(css(".report b"))[dilemma] == yes_deeds[dilemma]
    expect tab.texts(css("{way.leaf}[aria-current=true] b")) == [order(dilemma, is_yes)]
    expect painted(tab, ".drawing")[dilemma] == is_yes

    name = tab.texts(css(".report button"))[dilemma]
    cited = diary.first_where(it => it.name == name and it.dilemma == dilemma)
      else panic("she cites a case that never happened")
    expect cited.is_yes == is_yes and follow(tab, dilemma, cited.facts) == way
    check_citation(tab, cited)

    report = tab.texts(css(".report p"))[dilemma]
    has_wavered = diary.any(it => it.dilemma == dilemma and it.is_yes != is_yes)
    check_reasons(report, way, facts, has_wavered)
    if between(report, ["that this time "], ", ") is some(complaint) {
      expect is_true(complaint, facts) and not is_true(complaint, cited.facts)
    }
  }

  expect tab.count(css(".lit > .leaf")) == 3
  check_caption(tab, facts)
}

test "the drawn rules explain what was pressed, and every letter follows them" {
  set_time_limit(5m)
  seed = each(0..8)
  var rng = random.new(seed), diary = List<DiaryEntry>()
  tab = open_game(Game(deal(seed)))
  play_season(tab, edit rng, edit diary)
  give_lessons(tab, edit rng, edit diary, seed >= 6)

  check_trees(tab, diary)
  check_logbook(tab, diary)
  for _ in 0..5 {
    go_on(tab)
    check_letter(tab, diary)
  }
}

test "no screen breaks under random clicks" {
  set_time_limit(5m)
  games = [
    new_game(), after_handwritten_season(), gone_on(after_handwritten_season(), 3),
    gone_on(after_handwritten_season(), 6),
  ]
  open_game(games[each(0..4)]).run_random_steps(60)
}
