// The contest with Drabb & Sons, a firm that meets the same storms and never changes its answers.
import ./almanac { season_length }
import ./dilemma { Account, Dilemma, Entry, total }
import ./game { Game }
import ./record { opening_balance }

pub data Ledger { purse: Int, good_name: Int, spirits: Int }

fn Ledger.after(entries: [Entry]) -> Ledger {
  Ledger {
    purse: opening_balance + total(entries, :purse),
    good_name: opening_balance + total(entries, :good_name),
    spirits: opening_balance + total(entries, :spirits),
  }
}

pub fn Ledger.balance(self, account: Account) -> Int {
  match account {
    :purse => @purse
    :good_name => @good_name
    :spirits => @spirits
  }
}

pub fn Ledger.score(self) -> Int {
  claim every account: Account { result <= @balance(account) }
  claim any account: Account { result == @balance(account) }

  min(@purse, min(@good_name, @spirits))
}

pub fn our_ledger(game: Game) -> Ledger {
  claim every account: Account { result.balance(account) == record.balance(game, account) }

  Ledger.after(record.foreman_entries(game) + record.deputy_entries(game))
}

// They favor Gilding, lay it on thick and stop for soup.
fn drabbs_answer(dilemma: Dilemma) -> Bool { dilemma == :town }

// They've settled just the dilemmas that the foreman has, or that a letter has told of.
pub fn drabbs_ledger(game: Game) -> Ledger {
  var entries = List<Entry>()
  for number in 0..season_length {
    for it in Dilemma.all {
      if game.answer(number, it) is none { continue }
      entries.append(it.entries(game.almanac.season[number], drabbs_answer(it)))
    }
  }

  for storm in game.almanac.vacation[..game.stage.letter_count()] {
    for it in Dilemma.all { entries.append(it.entries(storm, drabbs_answer(it))) }
  }

  Ledger.after(entries)
}

pub fn lead(game: Game) -> Int { our_ledger(game).score() - drabbs_ledger(game).score() }
