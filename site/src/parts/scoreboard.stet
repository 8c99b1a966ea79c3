// Both firms' ledgers, each with its score, which is its lowest account.
import ../rules/contest { Ledger, drabbs_ledger, our_ledger }
import ../rules/dilemma { Account }
import ../rules/game { Game }
import ./chips { with_minus }

pub view Scoreboard(game: Game) {
  <div class="scoreboard">
    <Firm class="ours" name="You" ledger={our_ledger(game)}/>
    <Firm class="drabbs" name="Drabb & Sons" ledger={drabbs_ledger(game)}/>
  </div>
}

view Firm(name: Str, ledger: Ledger, ...div) {
  <div role="group" aria-label={name} ...>
    <p class="firm">
      <b>{name}</b>" "
      <span>"Score "<strong class="score">{with_minus(ledger.score())}</strong></span>
    </p>
    <dl class="ledger">
      for account in Account.all {
        amount = ledger.balance(account)
        <div class.lowest={amount == ledger.score()}>
          <dt>{account.label}</dt><dd class.in-the-red={amount < 0}>{with_minus(amount)}</dd>
        </div>
      }
    </dl>
  </div>
}
