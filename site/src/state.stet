// The game in progress, which the browser keeps between visits.
import json { Json }
import storage
import ./rules/almanac { deal }
import ./rules/game { Game, Move }

data Saved { game: Game? = none }

Saved is Json

// Most moves put a new button under the pointer, which a double click mustn't press.
pub const pause_between_moves = 300ms

live saved = storage.slot("foreman", Saved {})
pub live game = @saved.value.game

pub action start() {
  skip if running

  @saved.set(Saved { game: Game(deal(Random.below(1 << 40))) })
  Window.scroll_to("top")
  await sleep(pause_between_moves)
}

pub action play(move: Move) {
  skip if running

  if start.running { return }
  play_at_once(move)
  if move is :go_on | :rewind { Window.scroll_to("top") }
  await sleep(pause_between_moves)
}

pub fn play_at_once(move: Move) {
  // If another tab has played on meanwhile, this move was meant for a game that has gone.
  shown = @game
  @saved.change(it => {
    if it.game == shown and edit it.game is some(current) { current.play(move) }
  })
}
