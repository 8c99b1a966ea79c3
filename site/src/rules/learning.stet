// How the deputy learns. Her choice of questions is a matter of taste, and no claim rests on it.
import ./storm { Question, Storm, all_questions }
import ./tree { Case, Tree, Verdict }

// The very same storm has since been given the other answer.
pub spec fn is_overruled(case: Case, cases: [Case]) -> Bool {
  any later in cases {
    later.storm == case.storm and later.answer != case.answer and later.number >= case.number
  }
}

// Both storms give the same answer to each question on the way down the tree.
pub spec fn go_the_same_way(tree: Tree, a: Storm, b: Storm) -> Bool {
  match tree {
    :leaf(_) => true
    :fork(question, _, _) if a.answers(question) != b.answers(question) => false
    :fork(question, yes, _) if a.answers(question) => go_the_same_way(yes, a, b)
    :fork(_, _, no) => go_the_same_way(no, a, b)
  }
}

pub proof fn same_way_same_path(tree: Tree, a: Storm, b: Storm) {
  require go_the_same_way(tree, a, b)
  claim every step in tree.path(b) { step.fits(a) }

  if tree is :fork(question, yes, no) {
    if a.answers(question) { same_way_same_path(yes, a, b) } else { same_way_same_path(no, a, b) }
  }
}

// The tree's verdict on this storm cites at least one case. Each is among `cases`, got the same
// answer, and takes the same way down the tree.
pub spec fn is_grounded(tree: Tree, storm: Storm, cases: [Case]) -> Bool {
  verdict = tree.verdict(storm)
  not verdict.cases.is_empty() and every cited in verdict.cases {
    cases.has(cited)
      and cited.answer == verdict.answer
      and go_the_same_way(tree, cited.storm, storm)
  }
}

spec fn question_count(tree: Tree) -> Int {
  :fork(_, yes, no) = tree else return 0
  1 + question_count(yes) + question_count(no)
}

pub fn learn(cases: [Case]) -> Tree {
  proved require not cases.is_empty()
  claim every case in cases {
    result.verdict(case.storm).answer == case.answer or is_overruled(case, cases)
  }

  claim every storm: Storm { is_grounded(result, storm, cases) }

  // A case that the tree agrees with is listed on its own leaf, and so can be cited.
  claim every case in cases {
    verdict = result.verdict(case.storm)
    if verdict.answer == case.answer { verdict.cases.has(case) }
  }

  claim question_count(result) < cases.size
  claim terminates
  decreases cases.size

  if cases.all(case => case.answer == cases[0].answer) { return :leaf(last_word(cases)) }
  question = best_question(cases) else return :leaf(last_word(cases))
  yes = learn(cases.filter(case => case.storm.answers(question)))
  no = learn(cases.filter(case => not case.storm.answers(question)))
  join(question, yes, no)
}

// A case that's struck out has no say: she'd have grown the same tree without it.
pub proof fn overruled_cases_change_nothing(cases: [Case], standing: [Case]) {
  require not cases.is_empty() and not standing.is_empty()
  require standing == cases.filter(case => learn(cases).verdict(case.storm).answer == case.answer)
  claim learn(standing) == learn(cases)
}

// Overruled cases can leave both sides with the same answer, and then there's nothing to ask.
fn join(question: Question, yes: Tree, no: Tree) -> Tree {
  claim every storm: Storm {
    side = if storm.answers(question) { yes } else { no }
    result.verdict(storm).answer == side.verdict(storm).answer
  }

  if yes is :leaf(a) and no is :leaf(b) and a.answer == b.answer {
    return :leaf(Verdict { answer: a.answer, cases: a.cases + b.cases })
  }

  :fork(question, yes, no)
}

// Where the cases disagree and no question can part them, she goes by the latest.
fn last_word(cases: [Case]) -> Verdict {
  proved require not cases.is_empty()

  latest = cases.max_by(case => case.number) else panic("there's at least one case")
  Verdict { answer: latest.answer, cases: cases.filter(case => case.answer == latest.answer) }
}

// She picks the question that sorts the answers most cleanly. When several do equally well, she
// has no way to know which one mattered, and it's the goose that catches her eye.
fn best_question(cases: [Case]) -> Question? {
  claim match result {
    some(question) => divides(question, cases)
    none => every a in cases {
      every b in cases { a.storm == b.storm }
    }
  }

  useful = all_questions().filter(question => divides(question, cases))
  useful.min_by(question => (muddle_after(question, cases), not question.is_trivia()))
}

fn divides(question: Question, cases: [Case]) -> Bool {
  cases.any(case => case.storm.answers(question))
    and cases.any(case => not case.storm.answers(question))
}

fn muddle_after(question: Question, cases: [Case]) -> Int {
  proved require divides(question, cases)

  yes = cases.filter(case => case.storm.answers(question))
  no = cases.filter(case => not case.storm.answers(question))
  muddle(yes) + muddle(no)
}

// Every count up to ten divides this, so for a game's cases the sums are exact, and a tie is a tie.
const muddle_scale = 2520

// How mixed the answers are: their Gini impurity, weighted by how many there are.
pub fn muddle(cases: [Case]) -> Int {
  proved require not cases.is_empty()

  yeses = cases.count(case => case.answer)
  muddle_scale * yeses * (cases.size - yeses) / cases.size
}
