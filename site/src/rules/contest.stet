// The contest with Drabb & Sons, a firm that meets the same storms and never changes its answers.
// Both firms' books are kept here.
import ./almanac { season_length }
import ./dilemma { Account, Dilemma, Entry, gain, sum_for, total }
import ./game { Game }
import ./record
import ./storm { Storm }

const opening_balance = 5

pub data Ledger { purse: Int, good_name: Int, spirits: Int }

fn Ledger.after(entries: [Entry]) -> Ledger {
  Ledger {
    purse: opening_balance + total(entries, :purse),
    good_name: opening_balance + total(entries, :good_name),
    spirits: opening_balance + total(entries, :spirits),
  }
}

pub fn Ledger.balance(self, account: Account) -> Int {
  match account {
    :purse => @purse
    :good_name => @good_name
    :spirits => @spirits
  }
}

pub fn Ledger.score(self) -> Int {
  claim every account: Account { result <= @balance(account) }
  claim any account: Account { result == @balance(account) }

  min(@purse, min(@good_name, @spirits))
}

// What the foreman's answer to one dilemma has done to an account, which is nothing until it's
// given.
pub spec fn foreman_gain(game: Game, number: Int, dilemma: Dilemma, account: Account) -> Int {
  answer = game.answer(number, dilemma) else return 0
  gain(dilemma, game.almanac.season[number], answer, account)
}

pub spec fn deputy_gain(game: Game, letter: Int, dilemma: Dilemma, account: Account) -> Int {
  tree = record.rules(game, dilemma) else return 0
  storm = game.almanac.vacation[letter]
  gain(dilemma, storm, tree.verdict(storm).answer, account)
}

// The same, for every dilemma in the first few storms or letters.
pub spec fn season_gain(game: Game, storms: Int, account: Account) -> Int {
  range_list(0, storms)
    .sum(number => Dilemma.all.sum(it => foreman_gain(game, number, it, account)))
}

pub spec fn vacation_gain(game: Game, letters: Int, account: Account) -> Int {
  range_list(0, letters)
    .sum(letter => Dilemma.all.sum(it => deputy_gain(game, letter, it, account)))
}

pub fn our_ledger(game: Game) -> Ledger {
  claim every account: Account {
    result.balance(account)
      == 5
        + season_gain(game, season_length, account)
        + vacation_gain(game, game.stage.letter_count(), account)
  }

  Ledger.after(foreman_entries(game) + deputy_entries(game))
}

// Lessons are only pretend, so they cost nothing.
fn foreman_entries(game: Game) -> List<Entry> {
  claim every account: Account {
    sum_for(result, account) == season_gain(game, season_length, account)
  }

  var entries = List<Entry>()
  for number in 0..season_length {
    for at, dilemma in Dilemma.all {
      invariant every account: Account {
        sum_for(entries, account)
          == season_gain(game, number, account)
            + Dilemma.all[..at].sum(it => foreman_gain(game, number, it, account))
      }

      answer = game.answer(number, dilemma) else continue
      entries.append(dilemma.entries(game.almanac.season[number], answer))
    }
  }

  entries
}

pub fn deputy_entries(game: Game) -> List<Entry> {
  claim every account: Account {
    sum_for(result, account) == vacation_gain(game, game.stage.letter_count(), account)
  }

  var entries = List<Entry>()
  for letter in 0..game.stage.letter_count() {
    for at, dilemma in Dilemma.all {
      invariant every account: Account {
        sum_for(entries, account)
          == vacation_gain(game, letter, account)
            + Dilemma.all[..at].sum(it => deputy_gain(game, letter, it, account))
      }

      answer = record.decision(game, letter, dilemma).answer
      entries.append(dilemma.entries(game.almanac.vacation[letter], answer))
    }
  }

  entries
}

// Drabb & Sons favor Gilding, lay it on thick and stop for soup.
fn drabbs_answer(dilemma: Dilemma) -> Bool { dilemma == :town }

pub spec fn drabbs_gain(storm: Storm, dilemma: Dilemma, account: Account) -> Int {
  gain(dilemma, storm, dilemma is not :violet | :supper, account)
}

// What they've made of the first few storms, as far as the foreman has settled them.
pub spec fn drabbs_season(game: Game, storms: Int, account: Account) -> Int {
  range_list(0, storms).sum(number => Dilemma.all.sum(it => paced_gain(game, number, it, account)))
}

pub spec fn paced_gain(game: Game, number: Int, dilemma: Dilemma, account: Account) -> Int {
  if game.answer(number, dilemma) is none { return 0 }
  drabbs_gain(game.almanac.season[number], dilemma, account)
}

pub spec fn drabbs_vacation(game: Game, letters: Int, account: Account) -> Int {
  range_list(0, letters)
    .sum(letter => Dilemma.all.sum(it => drabbs_gain(game.almanac.vacation[letter], it, account)))
}

// They've settled just the dilemmas that the foreman has, or that a letter has told of.
pub fn drabbs_ledger(game: Game) -> Ledger {
  claim every account: Account {
    result.balance(account)
      == 5
        + drabbs_season(game, season_length, account)
        + drabbs_vacation(game, game.stage.letter_count(), account)
  }

  Ledger.after(drabbs_season_entries(game) + drabbs_vacation_entries(game))
}

fn drabbs_season_entries(game: Game) -> List<Entry> {
  claim every account: Account {
    sum_for(result, account) == drabbs_season(game, season_length, account)
  }

  var entries = List<Entry>()
  for number in 0..season_length {
    for at, dilemma in Dilemma.all {
      invariant every account: Account {
        sum_for(entries, account)
          == drabbs_season(game, number, account)
            + Dilemma.all[..at].sum(it => paced_gain(game, number, it, account))
      }

      if game.answer(number, dilemma) is none { continue }
      entries.append(dilemma.entries(game.almanac.season[number], drabbs_answer(dilemma)))
    }
  }

  entries
}

fn drabbs_vacation_entries(game: Game) -> List<Entry> {
  claim every account: Account {
    sum_for(result, account) == drabbs_vacation(game, game.stage.letter_count(), account)
  }

  var entries = List<Entry>()
  for letter in 0..game.stage.letter_count() {
    invariant every account: Account {
      sum_for(entries, account) == drabbs_vacation(game, letter, account)
    }

    storm = game.almanac.vacation[letter]
    for at, dilemma in Dilemma.all {
      invariant every account: Account {
        sum_for(entries, account)
          == drabbs_vacation(game, letter, account)
            + Dilemma.all[..at].sum(it => drabbs_gain(storm, it, account))
      }

      entries.append(dilemma.entries(storm, drabbs_answer(dilemma)))
    }
  }

  entries
}

pub fn lead(game: Game) -> Int { our_ledger(game).score() - drabbs_ledger(game).score() }
