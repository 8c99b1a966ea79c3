fn numbered(answers: [(Storm, Bool)]) -> List<Case> {
  List.filled_by(answers.size, at => Case {
    number: at,
    storm: answers[at].0,
    answer: answers[at].1,
  })
}

// Writes a tree on one line, with the numbers of the cases that each leaf cites.
fn outline(tree: Tree) -> Text {
  match tree {
    :leaf(verdict) => "{verdict.answer}:{verdict.cases.map(case => "{case.number}").join(",")}"
    :fork(question, yes, no) => "({question.words()} {outline(yes)} {outline(no)})"
  }
}

fn learned(answers: [(Storm, Bool)]) -> Text { outline(learn(numbered(answers))) }

test "she asks nothing while every answer is the same" {
  expect learned([(Storm {}, true), (Storm { goose: true }, true)]) == "true:0,1"
}

test "she takes the weekday for the reason when it fits as well as the real one" {
  expect learned([(Storm { day: :monday, flood: true }, false), (Storm { day: :friday }, true)])
    == "(Is it Monday? false:0 true:1)"
}

test "one case that breaks the coincidence sets her right" {
  expect learned([
    (Storm { day: :monday, flood: true }, false),
    (Storm { day: :friday }, true),
    (Storm { day: :monday }, true),
  ]) == "(Is there a flood? false:0 true:1,2)"
}

test "she finds a rule of two questions, though neither helps alone" {
  expect learned([
    (Storm {}, false),
    (Storm { rent_due: true }, true),
    (Storm { flood: true }, true),
    (Storm { rent_due: true, flood: true }, false),
  ]) == "(Is the rent due? (Is there a flood? false:3 true:1) (Is there a flood? true:2 false:0))"
}

test "the latest of identical cases wins, even against a majority, in any order" {
  cases = numbered([(Storm {}, true), (Storm {}, true), (Storm {}, false)])
  expect outline(learn(cases)) == "false:2"
  expect outline(learn(cases.reversed())) == "false:2"
}

test "an overruled case leaves no pointless question behind" {
  expect learned([(Storm { goose: true }, false), (Storm {}, true), (Storm {}, false)])
    == "false:0,2"
}

test "every storm that she has seen gets its last answer" (
  answers: List<(Storm, Bool)>,
  repeats: List<(u8, Bool)>,
) {
  if answers.is_empty() { return }
  seen = answers + repeats.map(((at, answer)) => (answers[Int(at) % answers.size].0, answer))
  tree = learn(numbered(seen))
  for (storm, _) in seen {
    expect seen.last_where(it => it.0 == storm)?.1 == tree.verdict(storm).answer
    expect tree.path(storm).all(step => storm.answers(step.question) == step.is_yes)
  }

  expect tree.questions().size < seen.size
  for it in all_questions() {
    expect tree.questions().has(it) == outline(tree).contains(it.words())
  }
}
