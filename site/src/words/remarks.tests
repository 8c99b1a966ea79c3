import ../rules/samples { new_game, policy }
import ../rules/storm { Storm, Weekday }

test "a fact is the same one in its chip, her question and her reasons" {
  (storm, label, question, if_so, if_not) = each(
    (
      Storm { rent_due: true },
      "Rent due",
      "Is the rent due?",
      "the rent was due",
      "the rent wasn’t due",
    ),
    (
      Storm { flood: true },
      "Flood",
      "Is there a flood?",
      "there was a flood",
      "there was no flood",
    ),
    (
      Storm { low_violet: true },
      "Violet low",
      "Is the violet low?",
      "the violet was low",
      "the violet wasn’t low",
    ),
    (
      Storm { inspector: true },
      "Inspector",
      "Is the inspector here?",
      "the inspector was here",
      "there was no inspector",
    ),
    (
      Storm { wedding: true },
      "Wedding",
      "Is there a wedding?",
      "there was a wedding",
      "there was no wedding",
    ),
    (
      Storm { tired_crew: true },
      "Crew tired",
      "Is the crew tired?",
      "the crew was tired",
      "the crew wasn’t tired",
    ),
    (
      Storm { goose: true },
      "Goose",
      "Is the goose here?",
      "the goose was here",
      "there was no goose",
    ),
    (Storm { kite: true }, "Kite", "Is a kite flying?", "a kite was flying", "there was no kite"),
  )
  expect storm.facts().map(it => it.label) == [label]
  fact = storm.facts()[0]
  expect fact.question == question
  expect reasons([Step { question: :has(fact), is_yes: true }]) == if_so
  expect reasons([Step { question: :has(fact), is_yes: false }]) == if_not
}

test "a weekday is the same one in its chip, her question and her reasons" (day: Weekday) {
  step = Step { question: :falls_on(day), is_yes: true }
  expect day.label.lower_ascii() == day.name and step.question.words() == "Is it {day.label}?"
  expect reasons([step]) == "it was {day.label}"
  expect reasons([Step { ..step, is_yes: false }]) == "it wasn’t {day.label}"
}

test "she foretells the answer for the storm that's on the screen" {
  var game = new_game(), foretold = List<Bool>()
  for number, storm in new_game().almanac.season {
    foretold.push(season_remark(game, number).contains("about to paint for Sopping"))
    for dilemma in Dilemma.all { game.play(:answer(policy(storm, dilemma))) }
    game.play(:go_on)
  }

  // After four storms she knows that it's the flood, which comes in the fifth and the seventh.
  expect foretold[4..] == [true, false, true]
}

test "the case that she says you contradicted is one that had the other answer" {
  cases = List.filled_by(3, number => Case { number, storm: Storm {}, answer: number != 1 })
  expect reaction(:town, cases, false).starts_with("But Storm 2 was just the same")
}

test "she has a remark on any case, and says \"always\" only of the first" (
  dilemma: Dilemma,
  first: (Storm, Bool),
  later: List<(Storm, Bool)>,
  avoids_goose: Bool,
) {
  seen = [first] + later
  cases =
    List.filled_by(seen.size, at => Case { number: at, storm: seen[at].0, answer: seen[at].1 })
  expect reaction(dilemma, cases, avoids_goose).contains("always") == later.is_empty()
}
