// What makes the contest fair. These rules compare games, so they're stated here and not on a call.
import ./almanac { season_length }
import ./contest { drabbs_ledger, drabbs_season, drabbs_vacation, lead, our_ledger }
import ./dilemma { Account, Dilemma }
import ./game { Game }
import ./influence { untaught }
import ./record { deputy_gain, same_record_same_cases, season_gain, vacation_gain }
import ./standings { standings }

// Neither ledger depends on the marks, the tries or a storm whose letter hasn't come.
pub proof fn ledgers_tell_only_what_has_happened(a: Game, b: Game) {
  require a.stage == b.stage and a.answers == b.answers and a.lessons == b.lessons
  require a.almanac.season == b.almanac.season
  require every letter in 0..a.stage.letter_count() {
    a.almanac.vacation[letter] == b.almanac.vacation[letter]
  }

  claim our_ledger(a) == our_ledger(b)
  claim drabbs_ledger(a) == drabbs_ledger(b)

  same_gains(a, b, a.stage.letter_count(), :purse)
  same_gains(a, b, a.stage.letter_count(), :good_name)
  same_gains(a, b, a.stage.letter_count(), :spirits)
}

proof fn same_gains(a: Game, b: Game, letters: Size, account: Account) {
  require a.stage == b.stage and a.answers == b.answers and a.lessons == b.lessons
  require a.almanac.season == b.almanac.season
  require every letter in 0..a.stage.letter_count() {
    a.almanac.vacation[letter] == b.almanac.vacation[letter]
  }

  require letters <= a.stage.letter_count()
  claim season_gain(a, season_length, account) == season_gain(b, season_length, account)
  claim drabbs_season(a, season_length, account) == drabbs_season(b, season_length, account)
  claim vacation_gain(a, letters, account) == vacation_gain(b, letters, account)
  claim drabbs_vacation(a, letters, account) == drabbs_vacation(b, letters, account)

  prove every dilemma: Dilemma { record.cases(a, dilemma) == record.cases(b, dilemma) } by {
    same_record_same_cases(a, b, dilemma)
  }

  if letters > 0 {
    same_gains(a, b, letters - 1, account)
    prove deputy_gain(a, letters - 1, :town, account) == deputy_gain(b, letters - 1, :town, account)
    prove deputy_gain(a, letters - 1, :violet, account) == deputy_gain(b, letters - 1, :violet, account)
    prove deputy_gain(a, letters - 1, :supper, account) == deputy_gain(b, letters - 1, :supper, account)
  }
}

// Whoever comes home from this season with a listed try's lessons has the lead that's listed.
pub proof fn listed_lead_is_what_you_get(game: Game, at: Size, home: Game) {
  require game.stage is not :season(_) and at < game.tries().size

  spec listed = standings(untaught(game), game.tries())[at]

  require home.stage == :home and home.almanac == game.almanac and home.answers == game.answers
  require home.lessons == listed.attempt.lessons

  claim lead(home) == listed.lead

  ledgers_tell_only_what_has_happened(home, untaught(game).home_after(listed.attempt))
}
