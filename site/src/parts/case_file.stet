// A citation, and the dialog that it opens, which shows the case as it happened.
import widgets/dialog
import ../art/rainbow { Orders }
import ../art/scene { Scene }
import ../rules/almanac { season_length }
import ../rules/dilemma { Dilemma }
import ../rules/game { Game }
import ../rules/record { find_case }
import ../rules/tree { Case }
import ../words/remarks { deed }
import ../words/story { case_name, predicament, storm_names }
import ./chips { Facts }

var opened: (Dilemma, Case)? = none

pub view Citation(dilemma: Dilemma, case: Case, children: view(), ...button) {
  <button aria-haspopup="dialog" on.click={@opened = (dilemma, case)} ...>children()</button>
}

// Draw this once, for all the citations on the page.
pub view CaseFile(game: Game) {
  // Another tab can take a case back while it's open here.
  task close_if_forgotten {
    run while @opened is some((about, shown)) and find_case(game, about, shown.number) != shown

    @opened = none
  }

  (dilemma, case) = @opened else return
  is_staged = case.number >= season_length
  orders = if is_staged { Orders {} } else { Orders.of(it => game.answer(case.number, it)) }

  <dialog.Dialog class="case-file" aria-label={case_name(case.number)} on.close={@opened = none}>
    <div class="stack">
      <hgroup>
        <p class="eyebrow">{case_name(case.number)}</p>
        <h2>
          if is_staged { "A storm that you staged" } else { {storm_names[case.number]} }
        </h2>
      </hgroup>
      <Scene storm={case.storm} orders={orders} is_staged={is_staged}/>
      <Facts storm={case.storm}/>
      <p>
        "{predicament(dilemma, case.storm)} "<b>"You chose to {deed(dilemma, case.answer)}."</b>
      </p>
      <button on.click={@opened = none}>"Close"</button>
    </div>
  </dialog.Dialog>
}
