// Games that were saved before a mark had an answer.
import json
import ./rules/dilemma { Dilemma }
import ./rules/game { Game, Lesson, LetterNumber, Staged }
import ./rules/record { is_shown }
import ./rules/samples { after_handwritten_season, gone_on, new_game, taught }
import ./state { Saved }

// Every lesson was a staged one then, and didn't say so.
fn untagged(game: Game) -> Text {
  json.encode(game)
    .replace(`{"staged":`, "")
    .replace(`"answer":true}}`, `"answer":true}`)
    .replace(`"answer":false}}`, `"answer":false}`)
}

// Reads this game as it would have been saved then, with these marks written into it.
fn read_older_save(game: Game, marks: [(LetterNumber, Dilemma)]) -> Game? {
  written = marks.map(it => "\{\"letter\":{it.0},\"dilemma\":\"{it.1.name}\"}").join(",")
  older = untagged(game).replace(`"objections":[]`, "\"objections\":[{written}]")
  (try json.try_decode<Saved>("\{\"game\":{older}}")).game
}

test "an older save opens as the game that it was, with each of its marks on show" (
  lessons: List<Staged>,
  places: Set<(LetterNumber, Dilemma)>,
) {
  var game = taught(after_handwritten_season(), lessons.map(it => Lesson.staged(it)))
  game = gone_on(game, each(0..=6))
  var marks = List<(LetterNumber, Dilemma)>()
  for place in places {
    if place.0 < game.stage.letter_count() { marks.push(place) }
  }

  opened = read_older_save(game, marks) else panic("it wasn't read")
  expect opened.objections.filter(it => is_shown(opened, it)).map(it => (it.letter, it.dilemma))
    == marks
  for mark in opened.objections { game.play(:object(mark, true)) }
  expect opened == game and json.try_decode<Saved>(json.encode(Saved { game }))?.game == game
}

expect read_older_save(new_game(), []) == new_game()

test "an older save can't repeat a mark, or have one on a letter that hasn't come" {
  two_letters = gone_on(after_handwritten_season(), 2)
  expect read_older_save(two_letters, [(1, :town), (0, :town)]) is not none
  expect read_older_save(two_letters, [(1, :town), (0, :town), (1, :town)]) is none
  expect read_older_save(two_letters, [(2, :town)]) is none
  expect read_older_save(after_handwritten_season(), [(0, :town)]) is none
}
