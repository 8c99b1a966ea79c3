// The formats that earlier versions of the page saved a game in. Each is upgraded to the next as
// it's read. Players still have such saves, so each has to go on accepting and refusing just what
// it does now, even if a rule that it shares with `Game` is changed for today's game.
import json { Json }
import ./almanac { Almanac }
import ./dilemma { Dilemma }
import ./game {
  Game, LetterNumber, Objection, Stage, Staged, are_in_different_places, fits_stage, max_lessons,
}
import ./record

// In version 2, every lesson was a staged one. So this has all of `Game`'s claims, and a try all of
// `Try`'s, but that she's told just once to never mind the goose.
pub type GameV2 {
  pub readonly almanac: Almanac,
  pub readonly stage: Stage = :season(0),
  pub readonly answers: List<Bool> = [],
  pub readonly lessons: List<Staged> = [],
  pub readonly objections: List<Objection> = [],
  // The earliest saves of this version are from before there were tries, and leave this out.
  pub readonly past_tries: List<TryV2> = [],
}
  claim fits_stage(@stage, @answers.size, @lessons.size)
  claim are_in_different_places(@objections)
  claim if @stage is :season(_) { @objections.is_empty() }
  claim if @stage is :season(_) { @past_tries.is_empty() }

pub data TryV2 { lessons: List<Staged> } where lessons.size <= max_lessons

pub GameV2 is Json {
  version = 2

  // An older save's marks belong to the answers that its letters give.
  fn upgrade(take old: GameV1) -> GameV2 {
    claim result.almanac == old.almanac and result.stage == old.stage
    claim result.answers == old.answers and result.lessons == old.lessons
    claim result.objections.size == old.objections.size
    claim every at in 0..old.objections.size {
      mark = result.objections[at]
      mark.letter == old.objections[at].letter and mark.dilemma == old.objections[at].dilemma
    }

    unmarked = GameV2 {
      almanac: old.almanac,
      stage: old.stage,
      answers: old.answers,
      lessons: old.lessons,
    }

    game = Game.upgrade(unmarked)
    objections = old.objections.map(it => Objection {
      letter: it.letter,
      dilemma: it.dilemma,
      answer: record.decision(game, it.letter, it.dilemma).answer,
    })

    GameV2 { ..unmarked, objections }
  }
}

// Version 1 also had no tries, and a mark didn't say which answer it was on.
type GameV1 {
  almanac: Almanac,
  stage: Stage = :season(0),
  answers: List<Bool> = [],
  lessons: List<Staged> = [],
  objections: List<ObjectionV1> = [],
}
  claim fits_stage(@stage, @answers.size, @lessons.size)
  // A mark was nothing but its place, so two in one place would be equal.
  // allow(slow-guard): there are only 15 different marks, so a long list fails by its 16th.
  claim every later in 0..@objections.size {
    every earlier in 0..later { @objections[earlier] != @objections[later] }
  }
  // This is stricter than the later versions. Going back cleared the marks then, so none waited for
  // its letter.
  claim every objection in @objections { objection.letter < @stage.letter_count() }

data ObjectionV1 { letter: LetterNumber, dilemma: Dilemma }

pub GameV1 is Json
