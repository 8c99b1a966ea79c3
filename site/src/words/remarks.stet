// What Iris says while she's watching.
import ../rules/deputy { decide }
import ../rules/dilemma { Dilemma }
import ../rules/game { Game, StormNumber }
import ../rules/record
import ../rules/review { is_asked }
import ../rules/storm { Fact }
import ../rules/tree { Case, Step }
import ./story { case_name }

pub fn season_remark(game: Game, number: StormNumber) -> Text {
  if Dilemma.all.last_where(it => game.answer(number, it) is not none) is some(settled) {
    return reaction(settled, record.cases(game, settled), game.avoids_goose())
  }

  match record.guess(game, :town, game.almanac.season[number]) {
    some(guess) => "By my rules, you’re about to {deed(:town, guess.answer)}. No pressure."
    none => "Don’t mind me. I’ll just watch, and work out your reasons in my notebook below."
  }
}

// Before the first lesson, she lets slip a rule that could do with one.
pub fn lesson_remark(game: Game) -> Text {
  if game.lessons.last() is some(:staged(lesson)) {
    return reaction(lesson.dilemma, record.cases(game, lesson.dilemma), game.avoids_goose())
  }

  if game.lessons.last() == :never_mind_the_goose {
    return if is_asked(game, :has(:goose)) {
      "Never mind the goose? I’ll try, but you once changed your answer when only the goose had changed!"
    } else {
      "Never mind the goose? Very well. I won’t give it a thought, however it looks at me."
    }
  }

  for dilemma in Dilemma.all {
    tree = record.rules(game, dilemma) else continue
    trivia = tree.questions().first_where(it => it.is_trivia()) else continue
    return "Go and pack! I know just when to {deed(dilemma, true)}. The trick is to ask, “{trivia.words()}”"
  }

  "Go and pack! I’m almost sure that I understand everything."
}

// What she writes above her rules, once she has been told.
pub fn goose_note(game: Game) -> Text? {
  if not game.avoids_goose() { return none }
  note = "I’ve been told to never mind the goose."
  if not is_asked(game, :has(:goose)) { return note }
  "{note} I ask about it only where nothing else tells two cases apart."
}

// What she makes of the last of these cases, given those before it.
pub fn reaction(dilemma: Dilemma, cases: [Case], avoids_goose: Bool) -> Text {
  latest = cases.last() else panic("there's no case to react to")
  earlier = cases[..cases.size - 1]
  chosen = deed(dilemma, latest.answer)
  if earlier.is_empty() {
    return "So we always {chosen}. This job is easier than I thought!"
  }

  if decide(earlier, avoids_goose, latest.storm).answer == latest.answer {
    return "I knew you’d {chosen}. {boasts[(latest.number + Int(dilemma) * 2) % boasts.size]}"
  }

  if earlier.last_where(case => case.storm == latest.storm) is some(twin) {
    return "But {case_name(twin.number)} was just the same, and you did the opposite! I’ll go by the latest."
  }

  because = reasons(decide(cases, avoids_goose, latest.storm).path)
  "Oh! I didn’t think you’d {chosen}. It must be because {because}."
}

const boasts: List<Text> = [
  "It’s all in the notebook.",
  "I’m getting the hang of you.",
  "I’ve underlined it.",
  "We think so alike.",
  "You’re very logical.",
  "I’d already written it down.",
  "That’s science.",
]

pub table deed(dilemma: Dilemma, answer: Bool) -> Str {
  :town   | true  => "favor Gilding"
  :town   | false => "paint for Sopping"
  :violet | true  => "skimp on violet"
  :violet | false => "lay the violet on thick"
  :supper | true  => "work through supper"
  :supper | false => "stop for soup"
}

// A way down her tree, as in "it was Tuesday and there was no goose".
pub fn reasons(path: [Step]) -> Text {
  // Once she has said what day it was, she needn't say what days it wasn't.
  names_day = path.any(step => step.is_yes and step.question is :falls_on(_))
  told = path.filter(step => step.is_yes or not names_day or step.question is :has(_))
  var phrases = told.map(step => reason(step))
  last = phrases.pop() else panic("she has asked no question")
  if phrases.is_empty() { last } else { "{phrases.join(", ")} and {last}" }
}

fn reason(step: Step) -> Text {
  match step.question {
    :falls_on(day) => if step.is_yes { "it was {day.label}" } else { "it wasn’t {day.label}" }
    :has(fact) => circumstance(fact, step.is_yes)
  }
}

table circumstance(fact: Fact, is_so: Bool) -> Str {
  :rent_due   | true  => "the rent was due"
  :rent_due   | false => "the rent wasn’t due"
  :flood      | true  => "there was a flood"
  :flood      | false => "there was no flood"
  :low_violet | true  => "the violet was low"
  :low_violet | false => "the violet wasn’t low"
  :inspector  | true  => "the inspector was here"
  :inspector  | false => "there was no inspector"
  :wedding    | true  => "there was a wedding"
  :wedding    | false => "there was no wedding"
  :tired_crew | true  => "the crew was tired"
  :tired_crew | false => "the crew wasn’t tired"
  :goose      | true  => "the goose was here"
  :goose      | false => "there was no goose"
  :kite       | true  => "a kite was flying"
  :kite       | false => "there was no kite"
}

test "she gives her reasons as a person would" {
  not_monday = Step { question: :falls_on(:monday), is_yes: false }
  friday = Step { question: :falls_on(:friday), is_yes: true }
  no_kite = Step { question: :has(:kite), is_yes: false }
  goose = Step { question: :has(:goose), is_yes: true }
  expect reasons([not_monday, no_kite, goose])
    == "it wasn’t Monday, there was no kite and the goose was here"
  expect reasons([not_monday, no_kite, friday]) == "there was no kite and it was Friday"
}
