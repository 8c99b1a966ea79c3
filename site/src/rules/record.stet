// What the deputy has witnessed in a game, and what she does with it.
import ./almanac { season_length }
import ./deputy { Decision, decide }
import ./dilemma { Dilemma }
import ./game { Game, LetterNumber, Move, Objection, StormNumber }
import ./learning { go_the_same_way, is_overruled, learn, only_the_goose_explains }
import ./storm { Storm }
import ./tree { Case, Tree, leads_to }

// The foreman really gave this answer to this dilemma, in this storm of the season or in a lesson.
// The lessons are numbered after the storms.
spec fn was_witnessed(game: Game, dilemma: Dilemma, case: Case) -> Bool {
  if case.number < season_length {
    return case.storm == game.almanac.season[case.number]
      and game.answer(case.number, dilemma) == case.answer
  }

  some(:staged(lesson)) = game.lessons.get(case.number - season_length) else return false
  lesson.dilemma == dilemma and lesson.storm == case.storm and lesson.answer == case.answer
}

spec fn is_last_of_its_kind(game: Game, dilemma: Dilemma, case: Case) -> Bool {
  every other: Case {
    if was_witnessed(game, dilemma, other) and other.storm == case.storm {
      other.number <= case.number
    }
  }
}

// Where a case comes from: a storm of the season, or a place on the list of lessons.
pub type Origin = storm(StormNumber) | lesson(at: Size)

pub fn origin_of(case_number: Size) -> Origin {
  if case_number < season_length {
    :storm(case_number)
  } else {
    :lesson(case_number - season_length)
  }
}

pub fn find_case(game: Game, dilemma: Dilemma, number: Size) -> Case? {
  match origin_of(number) {
    :storm(at) => Case {
      number,
      storm: game.almanac.season[at],
      answer: try game.answer(at, dilemma),
    }
    :lesson(at) => {
      some(:staged(lesson)) = game.lessons.get(at) else return none
      if lesson.dilemma != dilemma { return none }
      Case { number, storm: lesson.storm, answer: lesson.answer }
    }
  }
}

// They're in the order that they happened, so none is counted twice.
spec fn are_in_order(cases: [Case]) -> Bool {
  every later in 0..cases.size {
    every earlier in 0..later { cases[earlier].number < cases[later].number }
  }
}

pub fn cases(game: Game, dilemma: Dilemma) -> List<Case> {
  claim every case: Case { result.has(case) == was_witnessed(game, dilemma, case) }
  claim are_in_order(result)
  claim result == range_list(0, season_length + game.lessons.size)
    .filter_map(it => find_case(game, dilemma, it))

  var found = List<Case>()
  for number in 0..season_length + game.lessons.size {
    invariant every case: Case {
      found.has(case) == (case.number < number and was_witnessed(game, dilemma, case))
    }

    if find_case(game, dilemma, number) is some(case) { found.push(case) }
  }

  found
}

// The storms and lessons that her notebook lists, which are just those that she learns from.
pub fn case_numbers(game: Game) -> List<Size> {
  claim every dilemma: Dilemma {
    every case in cases(game, dilemma) { result.has(case.number) }
  }

  claim every number in result {
    any dilemma: Dilemma {
      find_case(game, dilemma, number) is some(case) and cases(game, dilemma).has(case)
    }
  }

  numbers = List.filled_by(season_length + game.lessons.size, number => Size(number))
  numbers.filter(number => Dilemma.all.any(it => find_case(game, it, number) is not none))
}

// The tree that her notebook shows for a dilemma. There's none until she has seen it settled.
pub fn rules(game: Game, dilemma: Dilemma) -> Tree? {
  claim if result is some(tree) { tree == learn(cases(game, dilemma), game.avoids_goose()) }
  claim every case: Case {
    if was_witnessed(game, dilemma, case) {
      result is some(tree)
        and (tree.verdict(case.storm).answer == case.answer
          or is_overruled(case, cases(game, dilemma)))
    }
  }

  // Whatever came before it, the last answer that a storm got is the one that her tree gives.
  claim every case: Case {
    if was_witnessed(game, dilemma, case) and is_last_of_its_kind(game, dilemma, case) {
      result is some(tree) and tree.verdict(case.storm).answer == case.answer
    }
  }

  // Wherever it stands on the list, telling her keeps the goose out of the tree if anything can.
  claim if game.lessons.has(:never_mind_the_goose)
      and result is some(tree)
      and tree.questions().has(:has(:goose)) {
    only_the_goose_explains(
      cases(game, dilemma).filter(case => tree.verdict(case.storm).answer == case.answer)
    )
  }

  // She heeds the goose as ever unless it's on the list.
  claim if not game.lessons.has(:never_mind_the_goose) and result is some(tree) {
    tree == learn(cases(game, dilemma), false)
  }

  seen = cases(game, dilemma)
  if seen.is_empty() { none } else { learn(seen, game.avoids_goose()) }
}

// What she would do in any storm, going by what she has seen so far.
pub fn guess(game: Game, dilemma: Dilemma, storm: Storm) -> Decision? {
  claim match rules(game, dilemma) {
    some(tree) => result is some(hers) and hers.answer == tree.verdict(storm).answer
    none => result is none
  }

  seen = cases(game, dilemma)
  if seen.is_empty() { none } else { decide(seen, game.avoids_goose(), storm) }
}

// What she did on her own, as one of her letters tells it.
pub fn decision(game: Game, letter: LetterNumber, dilemma: Dilemma) -> Decision {
  require game.stage is not :season(_)
  spec storm = game.almanac.vacation[letter]
  claim rules(game, dilemma) is some(tree)
    and result.answer == tree.verdict(storm).answer
    and result.path == tree.path(storm)
    and go_the_same_way(tree, result.precedent.storm, storm)
  claim was_witnessed(game, dilemma, result.precedent) and result.precedent.answer == result.answer

  // Her reasons are a whole way down her tree to what she did, and none of them is false, either of
  // that day's storm or of the case that she cites.
  claim rules(game, dilemma) is some(tree) and leads_to(tree, result.path, result.answer)
  claim every step in result.path { step.fits(storm) and step.fits(result.precedent.storm) }

  // No case on her leaf is closer than the one that she cites, and none that's as close is later.
  claim rules(game, dilemma) is some(tree) and every other in tree.verdict(storm).cases {
    gap = other.storm.distance(storm) - result.precedent.storm.distance(storm)
    gap > 0 or (gap == 0 and other.number <= result.precedent.number)
  }

  // She always has a decision to report.
  claim terminates
  claim never panics except ["deep recursion"]

  decide(cases(game, dilemma), game.avoids_goose(), game.almanac.vacation[letter])
}

// Whether this mark is on one of this try's letters. A mark on her other answer waits for that
// answer to come back.
pub fn is_shown(game: Game, mark: Objection) -> Bool {
  // It never shows on an answer that wasn't objected to, nor before its letter has come.
  claim if result {
    game.objections.has(mark)
      and (game.stage == :home or game.stage is :vacation(newest) and mark.letter <= newest)
  }

  // All that matters is the answer that her tree gives, and not her reasons or her citation.
  claim if game.objections.has(mark) and mark.letter < game.stage.letter_count() {
    rules(game, mark.dilemma) is some(tree)
      and result == (tree.verdict(game.almanac.vacation[mark.letter]).answer == mark.answer)
  }

  game.objections.has(mark)
    and mark.letter < game.stage.letter_count()
    and decision(game, mark.letter, mark.dilemma).answer == mark.answer
}

// Her cases for a dilemma depend on nothing but the season and the lessons about that dilemma.
pub proof fn same_record_same_cases(a: Game, b: Game, dilemma: Dilemma) {
  require a.almanac.season == b.almanac.season and a.answers == b.answers
  require a.lessons == b.lessons
    or (b.lessons.is_empty() and a.lessons.all(it => not it.bears_on(dilemma)))
  claim cases(a, dilemma) == cases(b, dilemma)

  prove every number: Size {
    find_case(a, dilemma, number) == find_case(b, dilemma, number)
  }
}

// Taking it back leaves her rules just as they are in a game that has had only the other lessons.
pub proof fn taking_it_back_leaves_no_trace(
  told: Game,
  at: Size,
  never_told: Game,
  dilemma: Dilemma,
) {
  require told.stage == :lessons and told.lessons.get(at) == :never_mind_the_goose
  require never_told.almanac == told.almanac and never_told.answers == told.answers
  require never_told.lessons == told.lessons.filter(it => it is :staged(_))
  claim rules(after(told, :cancel_lesson(at)), dilemma) == rules(never_told, dilemma)

  same_record_same_cases(after(told, :cancel_lesson(at)), never_told, dilemma)
}

spec fn after(game: Game, move: Move) -> Game {
  var next = game
  next.play(move)
  next
}
