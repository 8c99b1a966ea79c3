import ./almanac { deal }
import ./game { Move }
import ./prize { prize_for }
import ./samples { after_answers, gone_on, settle }

fn balances(ledger: Ledger) -> List<Int> { Account.all.map(it => ledger.balance(it)) }

test "Drabb's ledger agrees with plain bookkeeping after any move" (seed: Int, moves: List<Move>) {
  almanac = deal(seed)
  storms = almanac.season + almanac.vacation
  var game = Game(almanac)

  // Every few moves lead on, so that a short list gets as far as the homecoming.
  for move in moves {
    for next in [move, :answer(true), :answer(false), :answer(true), :go_on] {
      game.play(next)
      var books: List<Int> = [5, 5, 5]
      for at in 0..game.answers.size + 3 * game.stage.letter_count() {
        settle(edit books, storms[at / 3], Dilemma.all[at % 3], at % 3 == 0)
      }

      expect balances(drabbs_ledger(game)) == books
    }
  }
}

test "the same three answers in every storm win nothing" (seed: Int, habit: [Bool; 3]) {
  expect prize_for(lead(gone_on(after_answers(deal(seed), habit), 6))) is none
}
