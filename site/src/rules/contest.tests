import ./almanac { deal }
import ./game { Lesson, Move, Objection }
import ./prize { prize_for }
import ./samples { after_answers, after_handwritten_season, gone_on, new_game, settle, taught }

fn balances(ledger: Ledger) -> List<Int> { Account.all.map(it => ledger.balance(it)) }

test "our ledger counts only the letters that have come" {
  expect balances(our_ledger(new_game())) == [5, 5, 5]
  expect balances(our_ledger(gone_on(after_handwritten_season(), 1))) == [17, 12, 16]
}

test "our ledger agrees with plain bookkeeping, whatever the lessons and marks" (
  seed: Int,
  answers: [Bool; 21],
  lessons: List<Lesson>,
  marks: List<Objection>,
) {
  almanac = deal(seed)
  var game = Game(almanac), books: List<Int> = [5, 5, 5]
  for storm in almanac.season {
    for dilemma in Dilemma.all {
      is_yes = answers[game.answers.size]
      game.play(:answer(is_yes))
      settle(edit books, storm, dilemma, is_yes)
    }

    expect balances(our_ledger(game)) == books
    game.play(:go_on)
  }

  game = taught(game, lessons)
  for letter, storm in almanac.vacation {
    game.play(:go_on)
    for it in Dilemma.all {
      settle(edit books, storm, it, record.decision(game, letter, it).answer)
    }

    for mark in marks { game.play(:object(mark, true)) }
    expect balances(our_ledger(game)) == books
  }
}

test "Drabb's ledger agrees with plain bookkeeping after any move" (seed: Int, moves: List<Move>) {
  almanac = deal(seed)
  storms = almanac.season + almanac.vacation
  var game = Game(almanac)

  // Every few moves lead on, so that a short list gets as far as the homecoming.
  for move in moves {
    for next in [move, :answer(true), :answer(false), :answer(true), :go_on] {
      game.play(next)
      var books: List<Int> = [5, 5, 5]
      for at in 0..game.answers.size + 3 * game.stage.letter_count() {
        settle(edit books, storms[at / 3], Dilemma.all[at % 3], at % 3 == 0)
      }

      expect balances(drabbs_ledger(game)) == books
    }
  }
}

test "the same three answers in every storm win nothing" (seed: Int, habit: [Bool; 3]) {
  expect prize_for(lead(gone_on(after_answers(deal(seed), habit), 6))) is none
}
