// What makes the contest fair. These rules compare games, so they're stated here and not on a call.
import ./almanac { deal, is_middling, season_length, vacation_length }
import ./contest {
  deputy_gain, drabbs_ledger, drabbs_season, drabbs_vacation, lead, our_ledger, season_gain,
  vacation_gain,
}
import ./dilemma { Account, Dilemma, gain }
import ./game { Game, LetterNumber, StormNumber }
import ./influence { untaught }
import ./prize { prize_for }
import ./record { same_record_same_cases }
import ./standings { standings }
import ./storm { Fact, Storm }

// Neither ledger depends on the marks, the tries or a storm whose letter hasn't come.
pub proof fn ledgers_tell_only_what_has_happened(a: Game, b: Game) {
  require a.stage == b.stage and a.answers == b.answers and a.lessons == b.lessons
  require a.almanac.season == b.almanac.season
  require every letter in 0..a.stage.letter_count() {
    a.almanac.vacation[letter] == b.almanac.vacation[letter]
  }

  claim our_ledger(a) == our_ledger(b)
  claim drabbs_ledger(a) == drabbs_ledger(b)

  same_gains(a, b, a.stage.letter_count(), :purse)
  same_gains(a, b, a.stage.letter_count(), :good_name)
  same_gains(a, b, a.stage.letter_count(), :spirits)
}

proof fn same_gains(a: Game, b: Game, letters: Size, account: Account) {
  require a.stage == b.stage and a.answers == b.answers and a.lessons == b.lessons
  require a.almanac.season == b.almanac.season
  require every letter in 0..a.stage.letter_count() {
    a.almanac.vacation[letter] == b.almanac.vacation[letter]
  }

  require letters <= a.stage.letter_count()
  claim season_gain(a, season_length, account) == season_gain(b, season_length, account)
  claim drabbs_season(a, season_length, account) == drabbs_season(b, season_length, account)
  claim vacation_gain(a, letters, account) == vacation_gain(b, letters, account)
  claim drabbs_vacation(a, letters, account) == drabbs_vacation(b, letters, account)

  prove every dilemma: Dilemma { record.cases(a, dilemma) == record.cases(b, dilemma) } by {
    same_record_same_cases(a, b, dilemma)
  }

  if letters > 0 {
    same_gains(a, b, letters - 1, account)
    prove deputy_gain(a, letters - 1, :town, account) == deputy_gain(b, letters - 1, :town, account)
    prove deputy_gain(a, letters - 1, :violet, account)
      == deputy_gain(b, letters - 1, :violet, account)
    prove deputy_gain(a, letters - 1, :supper, account)
      == deputy_gain(b, letters - 1, :supper, account)
  }
}

// Whoever comes home from this season with a listed try's lessons has the lead that's listed.
pub proof fn listed_lead_is_what_you_get(game: Game, at: Size, home: Game) {
  require game.stage is not :season(_) and at < game.tries().size

  spec listed = standings(untaught(game), game.tries())[at]

  require home.stage == :home and home.almanac == game.almanac and home.answers == game.answers
  require home.lessons == listed.attempt.lessons

  claim lead(home) == listed.lead

  // The game that the listed lead comes from differs only in its marks and its tries.
  ledgers_tell_only_what_has_happened(home, untaught(game).home_after(listed.attempt))
}

// The three answers that a foreman gives in every storm.
pub data Habit { town: Bool, violet: Bool, supper: Bool }

pub spec fn keeps_to(game: Game, habit: Habit) -> Bool {
  every storm: StormNumber {
    game.answer(storm, :town) == habit.town
      and game.answer(storm, :violet) == habit.violet
      and game.answer(storm, :supper) == habit.supper
  }
}

pub spec fn stages_nothing(game: Game) -> Bool {
  game.lessons.all(it => it == :never_mind_the_goose)
}

// The same three answers in every storm, with no lessons, never win a prize on dealt weather. Nor
// does it help to tell her to never mind the goose.
pub proof fn no_habit_wins(seed: Int, game: Game, habit: Habit) {
  require game.almanac == deal(seed) and game.stage == :home
  require keeps_to(game, habit) and stages_nothing(game)
  claim prize_for(lead(game)) is none

  prove every dilemma: Dilemma { record.rules(game, dilemma) is not none } by {
    prove record.find_case(game, dilemma, 0) is some(case) and record.cases(game, dilemma).has(case)
  }

  for_habit(game, habit, :purse)
  for_habit(game, habit, :good_name)
  for_habit(game, habit, :spirits)
  prove is_middling(game.almanac, :rent_due) and is_middling(game.almanac, :flood)
  prove is_middling(game.almanac, :low_violet) and is_middling(game.almanac, :inspector)
  prove is_middling(game.almanac, :wedding) and is_middling(game.almanac, :tired_crew)

  // Their habit gains in every account, and any other loses in one.
  prove drabbs_ledger(game).score() > 5
  prove our_ledger(game).score() <= drabbs_ledger(game).score()
}

const drabbs_habit = Habit { town: true, violet: false, supper: false }

spec fn signed(is_yes: Bool, amount: Int) -> Int {
  if is_yes { amount } else { -amount }
}

// What a habit does to an account goes by just how many storms there are, and how many have each
// fact.
spec fn habit_gain(habit: Habit, storms: [Storm], account: Account) -> Int {
  n = storms.size
  match account {
    :purse => signed(habit.town, 2 * n + 2 * storms.count(it => it.has(:rent_due)))
      + signed(habit.violet, n + 2 * storms.count(it => it.has(:low_violet)))
    :good_name => signed(habit.supper, 2 * n + storms.count(it => it.has(:wedding)))
      - signed(habit.violet, 2 * n + 2 * storms.count(it => it.has(:inspector)))
    :spirits => -signed(habit.town, n + 2 * storms.count(it => it.has(:flood)))
      - signed(habit.supper, n + 3 * storms.count(it => it.has(:tired_crew)))
  }
}

proof fn for_habit(game: Game, habit: Habit, account: Account) {
  require keeps_to(game, habit) and stages_nothing(game)
  require every dilemma: Dilemma { record.rules(game, dilemma) is not none }
  claim season_gain(game, season_length, account) == habit_gain(habit, game.almanac.season, account)
  claim drabbs_season(game, season_length, account)
    == habit_gain(drabbs_habit, game.almanac.season, account)
  claim vacation_gain(game, vacation_length, account)
    == habit_gain(habit, game.almanac.vacation, account)
  claim drabbs_vacation(game, vacation_length, account)
    == habit_gain(drabbs_habit, game.almanac.vacation, account)

  season_of_habit(game, habit, season_length, account)
  vacation_of_habit(game, habit, vacation_length, account)
}

proof fn season_of_habit(game: Game, habit: Habit, storms: Size, account: Account) {
  require keeps_to(game, habit) and storms <= season_length
  claim season_gain(game, storms, account)
    == habit_gain(habit, game.almanac.season[..storms], account)
  claim drabbs_season(game, storms, account)
    == habit_gain(drabbs_habit, game.almanac.season[..storms], account)

  if storms > 0 { season_of_habit(game, habit, storms - 1, account) }
}

proof fn vacation_of_habit(game: Game, habit: Habit, letters: Size, account: Account) {
  require keeps_to(game, habit) and stages_nothing(game)
  require every dilemma: Dilemma { record.rules(game, dilemma) is not none }
  require letters <= vacation_length
  claim vacation_gain(game, letters, account)
    == habit_gain(habit, game.almanac.vacation[..letters], account)
  claim drabbs_vacation(game, letters, account)
    == habit_gain(drabbs_habit, game.almanac.vacation[..letters], account)

  if letters > 0 {
    vacation_of_habit(game, habit, letters - 1, account)
    she_copies(game, letters - 1, :town, habit.town, account)
    she_copies(game, letters - 1, :violet, habit.violet, account)
    she_copies(game, letters - 1, :supper, habit.supper, account)
  }
}

// Every leaf cites a case, and the foreman only ever gave the one answer.
proof fn she_copies(
  game: Game,
  letter: LetterNumber,
  dilemma: Dilemma,
  answer: Bool,
  account: Account,
) {
  require stages_nothing(game)
    and every number: StormNumber { game.answer(number, dilemma) == answer }
  require record.rules(game, dilemma) is not none

  spec storm = game.almanac.vacation[letter]
  claim deputy_gain(game, letter, dilemma, account) == gain(dilemma, storm, answer, account)

  prove every case in record.cases(game, dilemma) { case.answer == answer }
  prove record.rules(game, dilemma) is some(tree) and tree.verdict(storm).answer == answer
}
