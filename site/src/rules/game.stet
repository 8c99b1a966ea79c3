// One game, from the first storm to the homecoming, and the moves that the foreman can make.
import json { Json }
import ./almanac { Almanac, season_length, vacation_length }
import ./dilemma { Dilemma }
import ./older_formats { GameV2 }
import ./storm { Storm }

pub const max_lessons = 3
pub const answers_per_storm = 3

pub type StormNumber = Int where 0 <= it < season_length
pub type LetterNumber = Int where 0 <= it < vacation_length
pub type Stage = season(storm: StormNumber) | lessons | vacation(newest: LetterNumber) | home

// A pretend storm, in which the foreman settles one dilemma while the deputy watches.
pub data Staged { storm: Storm, dilemma: Dilemma, answer: Bool }

pub type Lesson = staged(Staged) | never_mind_the_goose

// Whether it can change her tree for this dilemma.
pub fn Lesson.bears_on(self, dilemma: Dilemma) -> Bool {
  match self {
    :staged(staged) => staged.dilemma == dilemma
    :never_mind_the_goose => true
  }
}

fn times_told(lessons: [Lesson]) -> Int { lessons.count(it => it == :never_mind_the_goose) }

// The lessons of one vacation, in order. Its lead and its prize are worked out from them.
pub data Try { lessons: List<Lesson> }
  where lessons.size <= max_lessons and times_told(lessons) <= 1

// Only a try from an older save can.
pub fn Try.repeats_a_lesson(self) -> Bool {
  @lessons.any(lesson => @lessons.count(it => it == lesson) > 1)
}

// An answer of the deputy's, which the foreman has marked "Not what I meant".
pub data Objection { letter: LetterNumber, dilemma: Dilemma, answer: Bool }

fn Objection.shares_place_with(self, other: Objection) -> Bool {
  @letter == other.letter and @dilemma == other.dilemma
}

pub type Move =
  | answer(Bool)
  | take_back
  | go_on
  | teach(Lesson)
  | cancel_lesson(Size)
  | use_lessons(Try)
  | object(Objection, is_marked: Bool)
  | rewind

// Only the foreman's own moves are kept. The deputy's rules and letters are worked out from them.
pub type Game {
  pub readonly almanac: Almanac,
  pub readonly stage: Stage = :season(0),
  // The season's answers, storm by storm, and in the order of the dilemmas within each.
  pub readonly answers: List<Bool> = [],
  pub readonly lessons: List<Lesson> = [],
  // The marks from every try. `record.is_shown` says which are on this try's letters.
  pub readonly objections: List<Objection> = [],
  // The tries that the foreman has gone back from. `tries` adds the one that's at home.
  past_tries: List<Try> = [],
}
  claim fits_stage(@stage, @answers.size, @lessons.size)
  claim times_told(@lessons) <= 1
  claim are_in_different_places(@objections)
  claim if @stage is :season(_) { @objections.is_empty() }
  claim if @stage is :season(_) { @past_tries.is_empty() }

// No dilemma is skipped, and the lessons wait for the season's end and are three at most. The older
// formats are held to this too.
pub fn fits_stage(stage: Stage, answer_count: Size, lesson_count: Size) -> Bool {
  match stage {
    :season(storm) =>
      0 <= answer_count - storm * answers_per_storm <= answers_per_storm and lesson_count == 0
    else => answer_count == season_length * answers_per_storm and lesson_count <= max_lessons
  }
}

// Each dilemma in a letter has one mark at most. There are only 15 such places, so a long list
// fails by its 16th.
pub fn are_in_different_places(marks: [Objection]) -> Bool {
  every later in 0..marks.size {
    every earlier in 0..later { not marks[earlier].shares_place_with(marks[later]) }
  }
}

pub fn Game.new(almanac: Almanac) -> Game { Game { almanac } }

pub fn Game.answer(self, storm: StormNumber, dilemma: Dilemma) -> Bool? {
  @answers.get(storm * answers_per_storm + Int(dilemma))
}

// The dilemma that's waiting for the foreman.
pub fn Game.open_dilemma(self) -> Dilemma? {
  claim result == match @stage {
    :season(storm) => Dilemma.all.first_where(dilemma => @answer(storm, dilemma) is none)
    else => none
  }

  :season(storm) = @stage else return none
  Dilemma.all.get(@answers.size - storm * answers_per_storm)
}

pub fn Game.can_take_back(self) -> Bool {
  @stage is :season(storm) and @answers.size > storm * answers_per_storm
}

// A lesson that's on the list can't be given again, even if it has been overruled.
pub fn Game.can_teach(self, lesson: Lesson) -> Bool {
  @stage == :lessons and @lessons.size < max_lessons and not @lessons.has(lesson)
}

// She has been told to never mind the goose. Where that stands on the list makes no difference.
pub fn Game.avoids_goose(self) -> Bool { @lessons.has(:never_mind_the_goose) }

// Every try, from the first. A game that's at home is one of them, even if it was saved before
// there were tries.
pub fn Game.tries(self) -> List<Try> {
  claim if @stage == :home { result.has(Try { lessons: @lessons }) }
  claim if @stage is :season(_) { result.is_empty() }

  latest = Try { lessons: @lessons }
  if @stage == :home and not @past_tries.has(latest) { @past_tries + [latest] } else { @past_tries }
}

// The homecoming that this season would have after a try's lessons, with nothing marked.
pub fn Game.home_after(self, attempt: Try) -> Game {
  require @stage is not :season(_)

  Game { almanac: @almanac, stage: :home, answers: @answers, lessons: attempt.lessons }
}

pub fn Game.can_use(self, attempt: Try) -> Bool {
  @stage == :lessons and @tries().has(attempt) and not attempt.repeats_a_lesson()
}

// How many of the lessons on the list are in no try.
pub fn Game.untried_count(self) -> Int {
  listed = @tries()
  @lessons.count(lesson => not listed.any(it => it.lessons.has(lesson)))
}

// How many screens come before this one.
spec fn progress(stage: Stage) -> Int {
  match stage {
    :season(storm) => storm
    :lessons => season_length
    :vacation(newest) => season_length + 1 + newest
    :home => season_length + 1 + vacation_length
  }
}

// It has the same season as the earlier game, and each of its tries in the same place. This is said
// without `tries`, which builds a list, so that it can be claimed of the whole page.
pub spec fn Game.keeps_tries_of(self, earlier: Game) -> Bool {
  is_unfiled =
    earlier.stage == :home and not earlier.past_tries.any(it => it.lessons == earlier.lessons)
  if earlier.past_tries.is_empty() and not is_unfiled { return true }
  @almanac == earlier.almanac
    and @answers == earlier.answers
    and (every at, attempt in earlier.past_tries { @past_tries.get(at) == attempt })
    and if is_unfiled {
      @past_tries.get(earlier.past_tries.size)?.lessons == earlier.lessons
        or (@stage == :home and @lessons == earlier.lessons and @past_tries == earlier.past_tries)
    }
}

pub proof fn kept_tries_are_listed(later: Game, earlier: Game) {
  require later.keeps_tries_of(earlier)
  claim every at, attempt in earlier.tries() { later.tries().get(at) == attempt }
}

// Each lesson on the earlier game's list is still to be found, on this one's list or in a try.
pub spec fn Game.keeps_lessons_of(self, earlier: Game) -> Bool {
  every lesson in earlier.lessons {
    @lessons.has(lesson) or @past_tries.any(it => it.lessons.has(lesson))
  }
}

// A move that doesn't fit the game's stage does nothing.
pub fn Game.play(edit self, move: Move) {
  claim @almanac == old @almanac

  // Nothing goes on the record but what the foreman just did.
  claim @answers == match move {
    :answer(answer) if (old self).open_dilemma() is not none => old @answers + [answer]
    :take_back if (old self).can_take_back() => (old @answers)[..old @answers.size - 1]
    else => old @answers
  }

  // The lessons keep their order, which settles which of them overrules which.
  claim @lessons == match move {
    :teach(lesson) if (old self).can_teach(lesson) => old @lessons + [lesson]
    :cancel_lesson(at) if old @stage == :lessons and at < old @lessons.size =>
      (old @lessons)[..at] + (old @lessons)[at + 1..]
    :use_lessons(attempt) if (old self).can_use(attempt) => attempt.lessons
    else => old @lessons
  }

  // No move puts a lesson on the list twice. This isn't a claim on Game, since an older save may
  // have a staged one twice already.
  claim every lesson: Lesson {
    @lessons.count(it => it == lesson) <= max(1, (old @lessons).count(it => it == lesson))
  }

  // While there's time, any lesson that's asked for ends up on the list.
  claim if move is :teach(lesson) and old @stage == :lessons and old @lessons.size < max_lessons {
    @lessons.has(lesson)
  }

  // An answer is filed under the storm and the dilemma that it was given for.
  claim if move is :answer(answer)
      and old @stage is :season(storm)
      and (old self).open_dilemma() is some(dilemma) {
    (old self).answer(storm, dilemma) is none and @answer(storm, dilemma) == answer
  }

  // Once a storm has passed, its answers stand.
  claim every storm: StormNumber {
    if storm < progress(old @stage) {
      every dilemma: Dilemma { @answer(storm, dilemma) == (old self).answer(storm, dilemma) }
    }
  }

  // The game goes on whenever no dilemma is waiting, and skips no storm or letter.
  claim match move {
    :go_on if (old self).open_dilemma() is none and old @stage != :home =>
      progress(@stage) == progress(old @stage) + 1
    :rewind if old @stage == :home => @stage == :lessons
    else => @stage == old @stage
  }

  // Only a letter that has come can be marked or unmarked, and a mark replaces one on her other
  // answer.
  claim every mark: Objection {
    @objections.has(mark) == match move {
      :object(objection, is_marked) if objection == mark and mark.letter < @stage.letter_count() =>
        is_marked
      :object(objection, true)
        if objection.shares_place_with(mark) and mark.letter < @stage.letter_count() => false
      else => (old @objections).has(mark)
    }
  }

  // No mark is lost unless it's unticked, or her other answer is marked.
  claim every mark in old @objections {
    @objections.has(mark)
      or move == :object(mark, false)
      or move == :object(Objection { ..mark, answer: not mark.answer }, true)
  }

  // Coming home adds a try, unless it has been made before, and no other move touches the tries.
  claim @tries()
    == if @stage == :home and not (old self).tries().has(Try { lessons: @lessons }) {
      (old self).tries() + [Try { lessons: @lessons }]
    } else {
      (old self).tries()
    }

  // No try is lost or renumbered, and nothing changes that its lead is worked out from.
  claim @keeps_tries_of(old self)

  // She can't be taught from the seaside.
  claim if old @stage is :vacation(_) | :home {
    @answers == old @answers and @lessons == old @lessons
  }

  match move {
    :answer(answer) => if @open_dilemma() is not none { @answers.push(answer) }
    :take_back => if @can_take_back() { _ = @answers.pop() }
    :go_on => if @open_dilemma() is none { @stage = @stage.next() }
    :teach(lesson) => if @can_teach(lesson) { @lessons.push(lesson) }
    :cancel_lesson(at) => if @stage == :lessons and at < @lessons.size { _ = @lessons.remove(at) }
    :use_lessons(attempt) => if @can_use(attempt) { @lessons = attempt.lessons }
    :object(objection, is_marked) => if objection.letter < @stage.letter_count() {
      if is_marked {
        @objections.retain(other => not other.shares_place_with(objection))
        @objections.push(objection)
      } else {
        @objections.retain(other => other != objection)
      }
    }
    :rewind => if @stage == :home {
      @past_tries = @tries()
      @stage = :lessons
    }
  }
}

// How many of the deputy's letters have come.
pub fn Stage.letter_count(self) -> Int {
  // One comes with each screen after the lessons, until all have come.
  claim result == min(max(progress(self) - season_length, 0), vacation_length)

  match self {
    :season(_) | :lessons => 0
    :vacation(newest) => newest + 1
    :home => vacation_length
  }
}

fn Stage.next(self) -> Stage {
  match self {
    :season(storm) if storm + 1 < season_length => :season(storm + 1)
    :season(_) => :lessons
    :lessons => :vacation(0)
    :vacation(newest) if newest + 1 < vacation_length => :vacation(newest + 1)
    :vacation(_) | :home => :home
  }
}

// The earlier versions are in older_formats.stet. This last step is here because no other file can
// build a Game.
pub Game is Json {
  version = 3

  fn upgrade(take old: GameV2) -> Game {
    claim result.almanac == old.almanac and result.stage == old.stage
    claim result.answers == old.answers and result.objections == old.objections
    claim are_just(result.lessons, old.lessons)
    claim result.past_tries.size == old.past_tries.size
    claim every at in 0..old.past_tries.size {
      are_just(result.past_tries[at].lessons, old.past_tries[at].lessons)
    }

    Game {
      almanac: old.almanac,
      stage: old.stage,
      answers: old.answers,
      lessons: as_lessons(old.lessons),
      objections: old.objections,
      past_tries: old.past_tries.map(it => Try { lessons: as_lessons(it.lessons) }),
    }
  }
}

fn as_lessons(staged: [Staged]) -> List<Lesson> { staged.map(it => Lesson.staged(it)) }

spec fn are_just(lessons: [Lesson], staged: [Staged]) -> Bool {
  lessons.size == staged.size and every at in 0..staged.size { lessons[at] == :staged(staged[at]) }
}
