// The bar above every screen of a game: its title, how far it has got, and the ledger.
import ../rules/dilemma { Account }
import ../rules/game { Game, Stage }
import ../rules/record { balance }
import ../state
import ./chips { with_minus }

const chapters: List<Text> = ["Season", "Lessons", "Letters", "Home"]

table chapter(stage: Stage) -> Int {
  :season(_)   => 0
  :lessons     => 1
  :vacation(_) => 2
  :home        => 3
}

pub view Masthead(game: Game) {
  <header>
    <h1>"While the Foreman’s Away"</h1>
    <ol aria-label="Progress">
      for at, name in chapters key at {
        <li aria-current={if at == chapter(game.stage) { "step" } else { "false" }}>
          {name}
        </li>
      }
    </ol>
    <dl class="ledger">
      for account in Account.all {
        amount = balance(game, account)
        <div>
          <dt>{account.label}</dt><dd class.in-the-red={amount < 0}>{with_minus(amount)}</dd>
        </div>
      }
    </dl>
    <button class="ghost small" on.click={await state.start_over()}>"Start over"</button>
  </header>
}
