// How each try came out, and which is the best.
import fields
import ./contest { lead }
import ./game { Game, Try }

pub data Standing { number: Int, attempt: Try, lead: Int }

// This lets it be a row of the table of tries.
pub Standing is fields.Fields

// How these tries come out after this game's season, newest first.
pub fn standings(game: Game, tries: [Try]) -> List<Standing> {
  require game.stage is not :season(_)
  claim result.size == tries.size
  claim every at in 0..result.size {
    standing = result[at]
    standing.number == result.size - at
      and standing.attempt == tries[standing.number - 1]
      and standing.lead == lead(game.home_after(standing.attempt))
  }

  List.filled_by(tries.size, at => {
    number = tries.size - at
    attempt = tries[number - 1]
    Standing { number, attempt, lead: lead(game.home_after(attempt)) }
  })
}

pub fn best(listed: [Standing]) -> Standing? {
  claim (result is none) == listed.is_empty()
  claim if result is some(top) {
    listed.has(top) and every other in listed {
      (ours, theirs) = (top.attempt.lessons.size, other.attempt.lessons.size)
      top.lead >= other.lead
        and if top.lead == other.lead {
          ours < theirs or (ours == theirs and top.number <= other.number)
        }
    }
  }

  listed.min_by(it => (-it.lead, it.attempt.lessons.size, it.number))
}

// Which try the foreman has just come home from.
pub fn try_number(game: Game) -> Int {
  require game.stage == :home
  claim 1 <= result <= game.tries().size and game.tries()[result - 1].lessons == game.lessons

  1 + (game.tries().find(Try { lessons: game.lessons }) else panic("coming home is a try"))
}
