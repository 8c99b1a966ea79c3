// The deputy's notebook, which has her rules for each dilemma, and the cases behind them.
import widgets/tabs
import ../rules/dilemma { Dilemma }
import ../rules/game { Game }
import ../rules/record
import ../rules/storm { Storm }
import ../words/remarks { goose_note }
import ../words/story { case_name }
import ./logbook { Logbook }
import ./rule_tree { Branch }

table Part | label: Str {
  rules    | "Her rules"
  cases    | "What she saw"
}

// `storm` is the one on the screen, whose way through her rules is highlighted.
pub view Notebook(game: Game, storm: Storm) {
  var part = Part.rules

  <section class="notebook">
    <header>
      <h2>"Iris’s notebook"</h2>
      <p>
        if @part == :cases {
          "She learns from these cases, and from nothing else."
        } else {
          "Gold marks this storm’s way through her rules. Press a number to see that case."
        }
      </p>
      <tabs.Tabs
        id="notebook"
        aria-label="Notebook"
        items={Part.all}
        selected={@part}
        on.select={@part = value}
      >
        view label(item) { {item.label} }
      </tabs.Tabs>
    </header>
    <tabs.Panel id="notebook" class="panel">
      match @part {
        :rules => <div class="rules">
          if goose_note(game) is some(words) { <p class="told">{words}</p> }
          for dilemma in Dilemma.all { <Rule game={game} dilemma={dilemma} storm={storm}/> }
        </div>
        :cases => <Logbook game={game}/>
      }
    </tabs.Panel>
  </section>
}

view Rule(game: Game, dilemma: Dilemma, storm: Storm) {
  <section class="rule rule-{dilemma.name}">
    <h3>{dilemma.question}</h3>
    if record.rules(game, dilemma) is some(tree) {
      // A tree whose questions have changed is drawn afresh, so that it fades in.
      <div class="tree" key={tree.questions()}>
        <Branch tree={tree} dilemma={dilemma} path={tree.path(storm)}/>
      </div>
      for case in record.cases(game, dilemma) if tree.verdict(case.storm).answer != case.answer {
        <p class="overruled">
          <s>{case_name(case.number)}</s>" was overruled by an identical case."
        </p>
      }
    } else {
      <p class="blank">"She hasn’t seen you settle this yet."</p>
    }
  </section>
}
