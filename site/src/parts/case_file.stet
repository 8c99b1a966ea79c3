// A citation, and the dialog that it opens, which shows the case as it happened.
import widgets/dialog
import ../art/rainbow { Orders }
import ../art/scene { Scene }
import ../rules/dilemma { Dilemma }
import ../rules/game { Game }
import ../rules/record { find_case, origin_of }
import ../rules/tree { Case }
import ../words/remarks { deed }
import ../words/story { case_name, predicament, storm_names }
import ./chips { Facts }

var opened: (Dilemma, Case)? = none

pub view Citation(dilemma: Dilemma, case: Case, children: view(), ...button) {
  <button aria-haspopup="dialog" on.click={@opened = (dilemma, case)} ...>children()</button>
}

// Draw this once, for all the citations on the page.
pub view CaseFile(game: Game) {
  // Another tab can take a case back while it's open here.
  task close_if_forgotten {
    run while @opened is some((about, shown)) and find_case(game, about, shown.number) != shown

    @opened = none
  }

  (dilemma, case) = @opened else return
  origin = origin_of(case.number)
  (title, orders) = match origin {
    :storm(at) => (storm_names[at], Orders.of(it => game.answer(at, it)))
    :lesson(_) => ("A storm that you staged", Orders {})
  }

  <dialog.Dialog class="case-file" aria-label={case_name(case.number)} on.close={@opened = none}>
    <div class="stack">
      <hgroup>
        <p class="eyebrow">{case_name(case.number)}</p>
        <h2>{title}</h2>
      </hgroup>
      <Scene storm={case.storm} orders={orders} is_staged={origin is :lesson(_)}/>
      <Facts storm={case.storm}/>
      <p>
        "{predicament(dilemma, case.storm)} "<b>"You chose to {deed(dilemma, case.answer)}."</b>
      </p>
      <button on.click={@opened = none}>"Close"</button>
    </div>
  </dialog.Dialog>
}
