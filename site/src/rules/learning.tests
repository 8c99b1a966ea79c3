fn numbered(answers: [(Storm, Bool)]) -> List<Case> {
  List.filled_by(answers.size, at => Case {
    number: at,
    storm: answers[at].0,
    answer: answers[at].1,
  })
}

// Writes a tree on one line, with the numbers of the cases that each leaf cites.
fn outline(tree: Tree) -> Text {
  match tree {
    :leaf(verdict) => "{verdict.answer}:{verdict.cases.map(case => "{case.number}").join(",")}"
    :fork(question, yes, no) => "({question.words()} {outline(yes)} {outline(no)})"
  }
}

fn learned(answers: [(Storm, Bool)]) -> Text { outline(learn(numbered(answers), false)) }

test "she asks nothing while every answer is the same" {
  expect learned([(Storm {}, true), (Storm { goose: true }, true)]) == "true:0,1"
}

test "she takes the weekday for the reason when it fits as well as the real one" {
  expect learned([(Storm { day: :monday, flood: true }, false), (Storm { day: :friday }, true)])
    == "(Is it Monday? false:0 true:1)"
}

test "one case that breaks the coincidence sets her right" {
  expect learned([
    (Storm { day: :monday, flood: true }, false),
    (Storm { day: :friday }, true),
    (Storm { day: :monday }, true),
  ]) == "(Is there a flood? false:0 true:1,2)"
}

test "she finds a rule of two questions, though neither helps alone" {
  expect learned([
    (Storm {}, false),
    (Storm { rent_due: true }, true),
    (Storm { flood: true }, true),
    (Storm { rent_due: true, flood: true }, false),
  ]) == "(Is the rent due? (Is there a flood? false:3 true:1) (Is there a flood? true:2 false:0))"
}

test "the latest of identical cases wins, even against a majority, in any order" {
  cases = numbered([(Storm {}, true), (Storm {}, true), (Storm {}, false)])
  expect outline(learn(cases, false)) == "false:2"
  expect outline(learn(cases.reversed(), false)) == "false:2"
}

test "an overruled case leaves no pointless question behind" {
  expect learned([(Storm { goose: true }, false), (Storm {}, true), (Storm {}, false)])
    == "false:0,2"
}

test "every storm that she has seen gets its last answer" (
  answers: List<(Storm, Bool)>,
  repeats: List<(u8, Bool)>,
  avoids_goose: Bool,
) {
  if answers.is_empty() { return }
  seen = answers + repeats.map(((at, answer)) => (answers[Int(at) % answers.size].0, answer))
  tree = learn(numbered(seen), avoids_goose)
  for (storm, _) in seen {
    expect seen.last_where(it => it.0 == storm)?.1 == tree.verdict(storm).answer
    expect tree.path(storm).all(step => storm.answers(step.question) == step.is_yes)
  }

  expect tree.questions().size < seen.size
  for it in all_questions() {
    expect tree.questions().has(it) == outline(tree).contains(it.words())
  }
}

fn learned_once_told(answers: [(Storm, Bool)]) -> Text { outline(learn(numbered(answers), true)) }

test "once told, she passes over the goose even for a question that does worse" {
  answers = [
    (Storm { goose: true, flood: true }, true),
    (Storm { goose: true, wedding: true }, true),
    (Storm {}, false),
  ]

  expect learned(answers) == "(Is the goose here? true:0,1 false:2)"
  expect learned_once_told(answers)
    == "(Is there a flood? true:0 (Is there a wedding? true:1 false:2))"
}

test "once told, she still asks about the goose where nothing else tells two cases apart" {
  expect learned_once_told([
    (Storm { goose: true }, true),
    (Storm {}, false),
    (Storm { flood: true }, false),
  ]) == "(Is there a flood? false:2 (Is the goose here? true:0 false:1))"
}

test "an overruled case doesn't bring the goose back" {
  expect learned_once_told([(Storm { goose: true }, true), (Storm {}, false), (Storm {}, true)])
    == "true:0,2"
}

// These storms have few details, so that many differ in nothing but the goose.
test "once told, she grows the tree that she would if there had never been a goose, if she can" (
  details: List<([Bool; 4], Bool)>,
) {
  if details.is_empty() { return }
  seen = details.map(((is_so, answer)) => {
    (Storm { goose: is_so[0], kite: is_so[1], flood: is_so[2], wedding: is_so[3] }, answer)
  })

  standing = seen.filter(it => seen.last_where(other => other.0 == it.0)?.1 == it.1)
  gooseless = standing.map(((storm, answer)) => (Storm { ..storm, goose: false }, answer))
  needs_goose = gooseless.any(it => gooseless.has((it.0, not it.1)))
  expect learned_once_told(seen).contains("goose") == needs_goose
  if not needs_goose { expect learned_once_told(standing) == learned(gooseless) }
  if not learned(seen).contains("goose") { expect learned_once_told(seen) == learned(seen) }
}
