// Small labels: the facts of a storm, and what an answer does to the ledger.
import icons { Icon }
import ../rules/dilemma { Entry }
import ../rules/storm { Fact, Storm }

pub view Facts(storm: Storm) {
  <ul class="facts" aria-label="What’s going on">
    <li><Icon name={icons.calendar}/>{storm.day.label}</li>
    for fact in storm.facts() { <li><FactIcon fact={fact}/>{fact.label}</li> }
  </ul>
}

pub view FactIcon(fact: Fact) {
  match fact {
    :rent_due => <Icon name={icons.receipt}/>
    :flood => <Icon name={icons.droplets}/>
    :low_violet => <Icon name={icons.paint_bucket}/>
    :inspector => <Icon name={icons.search}/>
    :wedding => <Icon name={icons.heart}/>
    :tired_crew => <Icon name={icons.bed}/>
    :goose => <Icon name={icons.bird}/>
    :kite => <Icon name={icons.wind}/>
  }
}

pub view Entries(entries: List<Entry>, ...span) {
  <span class="entries" ...>
    for entry in entries key entry.account {
      <span class.loss={entry.amount < 0}>"{entry.account.label} {signed(entry.amount)}"</span>
    }
  </span>
}

pub fn signed(amount: Int) -> Text {
  if amount > 0 { "+{amount}" } else { with_minus(amount) }
}

pub fn with_minus(amount: Int) -> Text {
  if amount < 0 { "−{-amount}" } else { "{amount}" }
}
