// How the deputy decides when she's on her own.
import ./learning { go_the_same_way, learn, same_way_same_path }
import ./storm { Storm }
import ./tree { Case, Step }

pub data Decision { answer: Bool, path: List<Step>, precedent: Case }

// She follows her tree to a leaf, and cites whichever of its cases is most like this storm.
pub fn decide(cases: [Case], avoids_goose: Bool, storm: Storm) -> Decision {
  proved require not cases.is_empty()
  claim result.answer == learn(cases, avoids_goose).verdict(storm).answer
  claim result.path == learn(cases, avoids_goose).path(storm)
  claim cases.has(result.precedent) and result.precedent.answer == result.answer
  claim go_the_same_way(learn(cases, avoids_goose), result.precedent.storm, storm)
  claim every step in result.path { step.fits(result.precedent.storm) }

  // No case on her leaf is closer, and none that's as close is later.
  claim every other in learn(cases, avoids_goose).verdict(storm).cases {
    gap = other.storm.distance(storm) - result.precedent.storm.distance(storm)
    gap > 0 or (gap == 0 and other.number <= result.precedent.number)
  }

  // In a storm that she has seen before, she never does what the foreman never did there.
  claim if cases.any(case => case.storm == storm) {
    cases.any(case => case.storm == storm and case.answer == result.answer)
  }

  tree = learn(cases, avoids_goose)
  verdict = tree.verdict(storm)
  closest = verdict.cases.min_by(case => (case.storm.distance(storm), -case.number))
  precedent = closest else panic("every leaf cites a case")
  proof same_way_same_path(tree, precedent.storm, storm)
  Decision { answer: verdict.answer, path: tree.path(storm), precedent }
}

pub fn Decision.rests_on_trivia(self) -> Bool { @path.any(step => step.question.is_trivia()) }

test "she cites the closest case on her leaf, and the later of two that are as close" {
  cases = [
    Case { number: 0, storm: Storm { goose: true, flood: true }, answer: true },
    Case { number: 1, storm: Storm { goose: true, wedding: true }, answer: true },
    Case { number: 2, storm: Storm {}, answer: false },
  ]

  decision = decide(cases, false, Storm { goose: true })
  expect decision.answer and decision.rests_on_trivia()
  expect decision.path == [Step { question: :has(:goose), is_yes: true }]
  expect decision.precedent.number == 1
  expect decide(cases, false, Storm { goose: true, flood: true, kite: true }).precedent.number == 0
}
