// The deputy's rules for one dilemma, as a tree of yes-or-no questions, and how one is read.
import ./storm { Question, Storm }

// One answer that the foreman gave. Cases are numbered from zero, in the order that they happened.
pub data Case { key number: Size, storm: Storm, answer: Bool }

// What to do, and the cases in which the foreman did so.
pub data Verdict { answer: Bool, cases: List<Case> }

pub type Tree = leaf(Verdict) | fork(question: Question, yes: Tree, no: Tree)

// A question that was asked on the way down a tree, and how the storm answered it.
pub data Step { question: Question, is_yes: Bool }

pub fn Step.fits(self, storm: Storm) -> Bool { storm.answers(@question) == @is_yes }

pub fn Tree.verdict(self, storm: Storm) -> Verdict {
  match self {
    :leaf(verdict) => verdict
    :fork(question, yes, _) if storm.answers(question) => yes.verdict(storm)
    :fork(_, _, no) => no.verdict(storm)
  }
}

// Someone who starts at the top of the tree, and takes these steps, is asked just their questions
// and ends on a leaf that has this answer.
pub spec fn leads_to(tree: Tree, steps: [Step], answer: Bool) -> Bool {
  match tree {
    :leaf(verdict) => steps.is_empty() and verdict.answer == answer
    :fork(question, yes, no) => {
      step = steps.first() else return false
      step.question == question
        and if step.is_yes {
          leads_to(yes, steps[1..], answer)
        } else {
          leads_to(no, steps[1..], answer)
        }
    }
  }
}

// The questions that lead to a storm's verdict, from the top of the tree down.
pub fn Tree.path(self, storm: Storm) -> List<Step> {
  claim every step in result { step.fits(storm) }
  claim leads_to(self, result, @verdict(storm).answer)

  :fork(question, yes, no) = self else return []
  is_yes = storm.answers(question)
  rest = if is_yes { yes.path(storm) } else { no.path(storm) }
  [Step { question, is_yes }] + rest
}

pub fn Tree.questions(self) -> List<Question> {
  :fork(question, yes, no) = self else return []
  [question] + yes.questions() + no.questions()
}
