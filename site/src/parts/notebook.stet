// The deputy's notebook, which has her rules for each dilemma.
import ../rules/dilemma { Dilemma }
import ../rules/game { Game }
import ../rules/record
import ../rules/storm { Storm }
import ./rule_tree { Branch }

// `storm` is the one on the screen, whose way through her rules is highlighted.
pub view Notebook(game: Game, storm: Storm?) {
  <section class="notebook">
    <header>
      <h2>"Iris’s notebook"</h2>
      <p>
        if storm is not none { "Gold marks the way that this storm takes. " }
        "The numbers are the cases that she’s going by."
      </p>
    </header>
    <div class="rules">
      for dilemma in Dilemma.all { <Rule game={game} dilemma={dilemma} storm={storm}/> }
    </div>
  </section>
}

view Rule(game: Game, dilemma: Dilemma, storm: Storm?) {
  <section class="rule rule-{dilemma.name}">
    <h3>{dilemma.question}</h3>
    if record.rules(game, dilemma) is some(tree) {
      // A tree whose questions have changed is drawn afresh, so that it fades in.
      <div class="tree" key={tree.questions()}>
        <Branch tree={tree} dilemma={dilemma} path={storm.map(it => tree.path(it))}/>
      </div>
    } else {
      <p class="blank">"She hasn’t seen you settle this yet."</p>
    }
  </section>
}
