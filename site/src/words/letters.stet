// The words of Iris's letters.
import ../rules/almanac { vacation_length }
import ../rules/deputy { Decision, decide }
import ../rules/dilemma { Dilemma }
import ../rules/storm { Storm }
import ../rules/tree { Case, Step }
import ./remarks { reasons }

pub data Crisis { title: Text, opening: Text, farewell: Text, postscript: Text }

pub const crises: List<Crisis> = [
  Crisis {
    title: "The Turnip Hail",
    opening: "Your train was hardly round the bend when it began to hail, and the stones were as "
      + "big as turnips. Everyone looked at me. I looked at my notebook.",
    farewell: "Yours confidently",
    postscript: "I am sitting in your chair, but only to keep it warm.",
  },
  Crisis {
    title: "The Shed Splitter",
    opening: "First of all, nobody is hurt. Lightning struck the paint shed, and we had until "
      + "sundown to get a rainbow up out of what was left.",
    farewell: "Yours, slightly singed",
    postscript: "Your chair is now mostly orange.",
  },
  Crisis {
    title: "The Upward Rain",
    opening: "Please don’t believe what you read in the papers. It’s true that the rain fell "
      + "upward for an hour, but I never once departed from your teachings.",
    farewell: "Yours faithfully, to the letter",
    postscript: "The goose has applied for a job. Its references are excellent.",
  },
  Crisis {
    title: "The Ladder Lifter",
    opening: "A whirlwind took the scaffolding, and brought it back in a different order. There "
      + "was talk of sending for you. I said that there was no need, as I know your mind.",
    farewell: "Yours, in command",
    postscript: "If a chair lands near you, it’s yours.",
  },
  Crisis {
    title: "The Big One",
    opening: "It was the worst storm in forty years, and the whole valley came out afterward to "
      + "see what we would do. I thought of you, and licked my pencil.",
    farewell: "Your devoted deputy",
    postscript: "I’ll meet your train. I have so many new questions.",
  },
]

expect crises.size == vacation_length

// The start of a sentence, which goes on to say what she did. `cases` are all that she has seen of
// this dilemma, even those that were overruled.
pub fn reasoning(dilemma: Dilemma, decision: Decision, cases: [Case]) -> Text {
  because: Text = if not decision.path.is_empty() {
    reasons(decision.path)
  } else if cases.all(case => case.answer == decision.answer) {
    "you always do"
  } else {
    "you always do in the end"
  }

  match dilemma {
    :town => "Both towns wanted it. Since {because}, I knew to "
    :violet => "Then the paint. As {because}, I told the crew to "
    :supper => "Soon the bell rang. Seeing that {because}, I chose to "
  }
}

// Someone speaks up if this storm differs from the one she cites in a way that tells against her.
pub fn misgiving(dilemma: Dilemma, storm: Storm, decision: Decision) -> Text? {
  (favors_yes, favors_no) = dilemma.facts()
  arguments = [
    Step { question: :has(favors_no), is_yes: decision.answer },
    Step { question: :has(favors_yes), is_yes: not decision.answer },
  ]

  change = reasons([
    try arguments.first_where(it => it.fits(storm) and not it.fits(decision.precedent.storm)),
  ])
  match dilemma {
    :town => "Big Nell said that this time {change}, but I didn’t see the connection."
    :violet => "Pip whispered that this time {change}, so I showed him the notebook."
    :supper => "Old Tam grumbled that this time {change}, but a rule is a rule."
  }
}

// What she adds to a decision that the lessons changed. `answer` is the one that she didn't give.
pub fn second_thought(dilemma: Dilemma, answer: Bool) -> Text {
  "Without your lessons, I’d have {deed_done(dilemma, answer)}."
}

table deed_done(dilemma: Dilemma, answer: Bool) -> Str {
  :town   | true  => "favored Gilding"
  :town   | false => "painted for Sopping"
  :violet | true  => "skimped on violet"
  :violet | false => "laid it on thick"
  :supper | true  => "kept working"
  :supper | false => "stopped for soup"
}

test "a second thought has the last word of the button for that answer" {
  (dilemma, answer) = (each(Dilemma.town, :violet, :supper), each(true, false))
  word = dilemma.order(answer).cut_last(' ').1 else "skimp"
  expect second_thought(dilemma, answer).contains(word)
}

test "nobody complains of a difference that's on her side" {
  watched = Storm { inspector: true }
  skimped = decide([Case { number: 0, storm: Storm {}, answer: true }], false, watched)
  lavished = decide([Case { number: 0, storm: Storm {}, answer: false }], false, watched)
  expect misgiving(:violet, watched, skimped) is not none
  expect misgiving(:violet, watched, lavished) is none
}

test "a complaint is about a difference that makes her answer cost more or gain less" (
  dilemma: Dilemma,
  cited: Case,
  storm: Storm,
) {
  now = dilemma.entries(storm, cited.answer)
  then = dilemma.entries(cited.storm, cited.answer)
  is_worse = now[0].amount < then[0].amount or now[1].amount < then[1].amount
  expect (misgiving(dilemma, storm, decide([cited], false, storm)) is not none) == is_worse
}
