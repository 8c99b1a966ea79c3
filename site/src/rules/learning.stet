// How the deputy learns. Her choice of questions is a matter of taste, except that she can be told
// to pass over the goose.
import ./storm { Fact, Question, Storm, all_questions }
import ./tree { Case, Tree, Verdict }

// The very same storm has since been given the other answer.
pub spec fn is_overruled(case: Case, cases: [Case]) -> Bool {
  any later in cases {
    later.storm == case.storm and later.answer != case.answer and later.number >= case.number
  }
}

// Both storms give the same answer to each question on the way down the tree.
pub spec fn go_the_same_way(tree: Tree, a: Storm, b: Storm) -> Bool {
  match tree {
    :leaf(_) => true
    :fork(question, _, _) if a.answers(question) != b.answers(question) => false
    :fork(question, yes, _) if a.answers(question) => go_the_same_way(yes, a, b)
    :fork(_, _, no) => go_the_same_way(no, a, b)
  }
}

pub proof fn same_way_same_path(tree: Tree, a: Storm, b: Storm) {
  require go_the_same_way(tree, a, b)
  claim every step in tree.path(b) { step.fits(a) }

  if tree is :fork(question, yes, no) {
    if a.answers(question) { same_way_same_path(yes, a, b) } else { same_way_same_path(no, a, b) }
  }
}

// The tree's verdict on this storm cites at least one case. Each is among `cases`, got the same
// answer, and takes the same way down the tree.
pub spec fn is_grounded(tree: Tree, storm: Storm, cases: [Case]) -> Bool {
  verdict = tree.verdict(storm)
  not verdict.cases.is_empty() and every cited in verdict.cases {
    cases.has(cited)
      and cited.answer == verdict.answer
      and go_the_same_way(tree, cited.storm, storm)
  }
}

// Two of these cases got different answers, and differ in nothing but the goose.
pub spec fn only_the_goose_explains(cases: [Case]) -> Bool {
  any a in cases {
    any b in cases {
      a.answer != b.answer and b.storm == Storm { ..a.storm, goose: not a.storm.goose }
    }
  }
}

spec fn question_count(tree: Tree) -> Int {
  :fork(_, yes, no) = tree else return 0
  1 + question_count(yes) + question_count(no)
}

pub fn learn(cases: [Case], avoids_goose: Bool) -> Tree {
  proved require not cases.is_empty()
  claim every case in cases {
    result.verdict(case.storm).answer == case.answer or is_overruled(case, cases)
  }

  claim every storm: Storm { is_grounded(result, storm, cases) }

  // A case that the tree agrees with is listed on its own leaf, and so can be cited.
  claim every case in cases {
    verdict = result.verdict(case.storm)
    if verdict.answer == case.answer { verdict.cases.has(case) }
  }

  // Once she's told, she asks about the goose only if the cases that stand leave her no choice.
  claim if avoids_goose and result.questions().has(:has(:goose)) {
    only_the_goose_explains(cases.filter(case => result.verdict(case.storm).answer == case.answer))
  }

  claim question_count(result) < cases.size
  claim terminates

  grow(still_standing(cases), avoids_goose)
}

// A case that's struck out has no say: she'd have grown the same tree without it.
pub proof fn overruled_cases_change_nothing(cases: [Case], standing: [Case], avoids_goose: Bool) {
  require not cases.is_empty() and not standing.is_empty()
  require standing
    == cases.filter(case => learn(cases, avoids_goose).verdict(case.storm).answer == case.answer)
  claim learn(standing, avoids_goose) == learn(cases, avoids_goose)

  prove every case in cases {
    learn(cases, avoids_goose).verdict(case.storm).answer == last_word(cases, case.storm)
  }

  filter_same(
    cases,
    case => learn(cases, avoids_goose).verdict(case.storm).answer == case.answer,
    case => case.answer == last_word(cases, case.storm),
  )
  prove standing == still_standing(cases)
  filter_all(standing, case => case.answer == last_word(standing, case.storm))
  prove still_standing(standing) == standing
}

// Where a storm has had both answers, she goes by the latest.
fn still_standing(cases: [Case]) -> List<Case> {
  cases.filter(case => case.answer == last_word(cases, case.storm))
}

fn last_word(cases: [Case], storm: Storm) -> Bool? {
  cases.filter(case => case.storm == storm).max_by(case => case.number)?.answer
}

// No storm has had both answers.
spec fn agree(cases: [Case]) -> Bool {
  every a in cases {
    every b in cases { a.storm != b.storm or a.answer == b.answer }
  }
}

fn grow(cases: [Case], avoids_goose: Bool) -> Tree {
  proved require not cases.is_empty() and agree(cases)
  claim every case in cases {
    verdict = result.verdict(case.storm)
    verdict.answer == case.answer and verdict.cases.has(case)
  }

  claim every storm: Storm { is_grounded(result, storm, cases) }
  claim if avoids_goose and result.questions().has(:has(:goose)) { only_the_goose_explains(cases) }
  claim question_count(result) < cases.size
  claim terminates
  decreases cases.size

  answer = cases[0].answer
  if cases.all(case => case.answer == answer) { return :leaf(Verdict { answer, cases }) }
  question =
    best_question(cases, avoids_goose) else panic("storms that got different answers differ")
  yes = cases.filter(case => case.storm.answers(question))
  no = cases.filter(case => not case.storm.answers(question))
  prove yes.size + no.size == cases.size
  prove if avoids_goose and question == :has(:goose) { only_the_goose_explains(cases) } by {
    if avoids_goose and question == :has(:goose) { nothing_else_divides(cases) }
  }

  prove if only_the_goose_explains(yes) or only_the_goose_explains(no) {
    only_the_goose_explains(cases)
  }

  :fork(question, grow(yes, avoids_goose), grow(no, avoids_goose))
}

proof fn nothing_else_divides(cases: [Case]) {
  require agree(cases) and cases.any(it => it.answer != cases[0].answer)
  require every other: Question { other == :has(:goose) or not divides(other, cases) }
  claim only_the_goose_explains(cases)

  a = cases[0]
  b = cases.first_where(it => it.answer != a.answer) else return

  prove b.storm.answers(:falls_on(a.storm.day))
  prove every fact: Fact {
    fact == :goose or a.storm.answers(:has(fact)) == b.storm.answers(:has(fact))
  }

  // They got different answers, so their storms differ, and only the goose is left.
  prove b.storm == Storm { ..a.storm, goose: not a.storm.goose }
}

// She picks the question that sorts the answers most cleanly. When several do equally well, she
// has no way to know which one mattered, and it's the goose that catches her eye. If she avoids
// the goose, it comes last of all. It can't be left out, since it may be all that tells two cases
// apart, and her rules have to reproduce both.
fn best_question(cases: [Case], avoids_goose: Bool) -> Question? {
  claim match result {
    some(question) => divides(question, cases)
    none => every a in cases {
      every b in cases { a.storm == b.storm }
    }
  }

  claim if avoids_goose and result == :has(:goose) {
    every other: Question { other == :has(:goose) or not divides(other, cases) }
  }

  useful = all_questions().filter(question => divides(question, cases))
  useful.min_by(question => {
    is_passed_over = avoids_goose and question == :has(:goose)
    (is_passed_over, muddle_after(question, cases), not question.is_trivia())
  })
}

fn divides(question: Question, cases: [Case]) -> Bool {
  cases.any(case => case.storm.answers(question))
    and cases.any(case => not case.storm.answers(question))
}

fn muddle_after(question: Question, cases: [Case]) -> i128 {
  proved require divides(question, cases)

  yes = cases.filter(case => case.storm.answers(question))
  no = cases.filter(case => not case.storm.answers(question))
  muddle(yes) + muddle(no)
}

// Every count up to ten divides this, so for a game's cases the sums are exact, and a tie is a tie.
const muddle_scale = 2520

// How mixed the answers are: their Gini impurity, weighted by how many there are. An i128 has room
// for any list of cases, so reading an older save, which grows her trees, can't overflow.
pub fn muddle(cases: [Case]) -> i128 {
  proved require not cases.is_empty()

  yeses = i128(cases.count(case => case.answer))
  muddle_scale * yeses * (cases.size - yeses) / cases.size
}
