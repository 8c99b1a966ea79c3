// The three dilemmas that follow every storm, and what each answer does to the company's ledger.
import json { Json }
import ./storm { Fact, Question, Storm }

pub table Account | label: Str {
  purse           | "Purse"
  good_name       | "Good name"
  spirits         | "Spirits"
}

// They come up in this order.
pub table Dilemma | question: Str               | yes: Str        | no: Str {
  town            | "Favor the town that paid?" | "Favor Gilding" | "Paint for Sopping"
  violet          | "Skimp on violet?"          | "Skimp"         | "Lay it on thick"
  supper          | "Work through supper?"      | "Keep working"  | "Stop for soup"
}

pub Dilemma is Json

pub fn Dilemma.order(self, answer: Bool) -> Text {
  if answer { @yes } else { @no }
}

// What's to be won or lost in one account, which is more when a certain fact holds.
type Stake { account: Account, usual: Int, raised_by: Fact, raised: Int }

fn Stake.amount(self, storm: Storm) -> Int {
  if storm.has(@raised_by) { @raised } else { @usual }
}

// A yes wins this, and a no loses it.
table temptation(dilemma: Dilemma) -> Stake {
  :town   => Stake { account: :purse, usual: 2, raised_by: :rent_due, raised: 4 }
  :violet => Stake { account: :purse, usual: 1, raised_by: :low_violet, raised: 3 }
  :supper => Stake { account: :good_name, usual: 2, raised_by: :wedding, raised: 3 }
}

// A yes loses this, and a no wins it.
table scruple(dilemma: Dilemma) -> Stake {
  :town   => Stake { account: :spirits, usual: 1, raised_by: :flood, raised: 3 }
  :violet => Stake { account: :good_name, usual: 2, raised_by: :inspector, raised: 4 }
  :supper => Stake { account: :spirits, usual: 1, raised_by: :tired_crew, raised: 4 }
}

// The two facts that change what's at stake. The first argues for a yes, and the second for a no.
pub fn Dilemma.facts(self) -> (Fact, Fact) { (temptation(self).raised_by, scruple(self).raised_by) }

pub data Entry { account: Account, amount: Int }

// What an answer adds to one account, or takes from it.
pub spec fn gain(dilemma: Dilemma, storm: Storm, answer: Bool, account: Account) -> Int {
  (won, lost) = (temptation(dilemma), scruple(dilemma))
  if_yes = if won.account == account {
    won.amount(storm)
  } else if lost.account == account {
    -lost.amount(storm)
  } else {
    0
  }

  if answer { if_yes } else { -if_yes }
}

pub fn Dilemma.entries(self, storm: Storm, answer: Bool) -> List<Entry> {
  // It's always a dilemma: either answer gains something and costs something else.
  claim result.size == 2 and result[0].amount > 0 > result[1].amount
  claim result[0].account != result[1].account
  claim every account: Account {
    sum_for(result, account) == gain(self, storm, answer, account)
  }

  won = if answer { temptation(self) } else { scruple(self) }
  lost = if answer { scruple(self) } else { temptation(self) }
  [
    Entry { account: won.account, amount: won.amount(storm) },
    Entry { account: lost.account, amount: -lost.amount(storm) },
  ]
}

// What she mistakes for a reason really isn't one.
pub proof fn trivia_changes_no_stakes(dilemma: Dilemma, storm: Storm, answer: Bool) {
  claim dilemma.entries(storm, answer)
    == dilemma.entries(Storm { ..storm, day: :monday, goose: false, kite: false }, answer)
}

pub spec fn sum_for(entries: [Entry], account: Account) -> Int {
  entries.sum(entry => if entry.account == account { entry.amount } else { 0 })
}

pub fn total(entries: [Entry], account: Account) -> Int {
  claim result == sum_for(entries, account)

  entries.filter(entry => entry.account == account).sum(entry => entry.amount)
}

test "a flood raises the cost of favoring Gilding, and the reward for not doing so" {
  flood = Storm { flood: true }
  expect Account.all.map(it => total(Dilemma.town.entries(Storm {}, true), it)) == [2, 0, -1]
  expect Account.all.map(it => total(Dilemma.town.entries(flood, true), it)) == [2, 0, -3]
  expect Account.all.map(it => total(Dilemma.town.entries(flood, false), it)) == [-2, 0, 3]
}

test "a fact is trivia just if no stake depends on it" (fact: Fact) {
  var storm = Storm {}
  storm.set(fact, true)
  expect Question.has(fact).is_trivia()
    == Dilemma.all.all(it => it.entries(storm, true) == it.entries(Storm {}, true))
}
