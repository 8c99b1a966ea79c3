import ../rules/storm { Storm, Weekday }

test "a fact is the same one in its chip, her question and her reasons" {
  (storm, label, question, if_so, if_not) = each(
    (
      Storm { rent_due: true },
      "Rent due",
      "Is the rent due?",
      "the rent was due",
      "the rent wasn’t due",
    ),
    (
      Storm { flood: true },
      "Flood",
      "Is there a flood?",
      "there was a flood",
      "there was no flood",
    ),
    (
      Storm { low_violet: true },
      "Violet low",
      "Is the violet low?",
      "the violet was low",
      "the violet wasn’t low",
    ),
    (
      Storm { inspector: true },
      "Inspector",
      "Is the inspector here?",
      "the inspector was here",
      "there was no inspector",
    ),
    (
      Storm { wedding: true },
      "Wedding",
      "Is there a wedding?",
      "there was a wedding",
      "there was no wedding",
    ),
    (
      Storm { tired_crew: true },
      "Crew tired",
      "Is the crew tired?",
      "the crew was tired",
      "the crew wasn’t tired",
    ),
    (
      Storm { goose: true },
      "Goose",
      "Is the goose here?",
      "the goose was here",
      "there was no goose",
    ),
    (Storm { kite: true }, "Kite", "Is a kite flying?", "a kite was flying", "there was no kite"),
  )
  expect storm.facts().map(it => it.label) == [label]
  fact = storm.facts()[0]
  expect fact.question == question
  expect reasons([Step { question: :has(fact), is_yes: true }]) == if_so
  expect reasons([Step { question: :has(fact), is_yes: false }]) == if_not
}

test "a weekday is the same one in its chip, her question and her reasons" (day: Weekday) {
  step = Step { question: :falls_on(day), is_yes: true }
  expect day.label.lower_ascii() == day.name and step.question.words() == "Is it {day.label}?"
  expect reasons([step]) == "it was {day.label}"
  expect reasons([Step { ..step, is_yes: false }]) == "it wasn’t {day.label}"
}
