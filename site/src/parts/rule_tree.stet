// One of the deputy's trees, drawn from the top down. The way that a storm takes is highlighted.
import ../rules/dilemma { Dilemma }
import ../rules/tree { Step, Tree, Verdict }
import ../words/story { case_name, short_case_name }
import ./case_file { Citation }

// `reply` is the answer that leads to this branch, which the root doesn't have. `path` is what's
// left of the highlighted way, or none if that doesn't come through here.
pub view Branch(tree: Tree, dilemma: Dilemma, path: List<Step>?, reply: Bool? = none) {
  <div
    class="branch"
    class.if-yes={reply == true}
    class.if-no={reply == false}
    class.lit={path is not none}
  >
    if reply is some(is_yes) {
      <span class="edge">
        <i>
          if is_yes { "yes" } else { "no" }
        </i>
      </span>
    }
    match tree {
      :leaf(verdict) => <Leaf verdict={verdict} dilemma={dilemma} is_reached={path is not none}/>
      :fork(question, yes, no) => {
        <p class="question">{question.words()}</p>
        <Branch tree={yes} dilemma={dilemma} path={beyond(path, true)} reply={true}/>
        <Branch tree={no} dilemma={dilemma} path={beyond(path, false)} reply={false}/>
      }
    }
  </div>
}

// The rest of a path, if its first step has this reply.
fn beyond(path: List<Step>?, reply: Bool) -> List<Step>? {
  steps = try path
  if steps.first()?.is_yes == reply { steps[1..] } else { none }
}

view Leaf(verdict: Verdict, dilemma: Dilemma, is_reached: Bool) {
  <div class="leaf answer" class.yes={verdict.answer} aria-current={is_reached}>
    <b>{dilemma.order(verdict.answer)}</b>
    <span class="cases">
      for case in verdict.cases.sorted_by(it => it.number) {
        <Citation
          class="plain case"
          aria-label={case_name(case.number)}
          dilemma={dilemma}
          case={case}
        >
          {short_case_name(case.number)}
        </Citation>
      }
    </span>
  </div>
}
