// The game in progress, which the browser keeps between visits, and every way to change it. This is
// where moves are paced, and where the foreman is asked before anything is lost. What's in sight
// afterward is left to in_sight.stet.
import json { Json }
import storage
import widgets/dialog
import ./in_sight { show_top, sight_after }
import ./rules/almanac { deal }
import ./rules/game { Game, Move }

pub data Saved { game: Game? = none }

pub Saved is Json { is_saved = true }

// Most moves put a new button under the pointer, which a double click mustn't press.
pub const pause_between_moves = 300ms

live saved = storage.slot("foreman", Saved {})
pub live game = @saved.value.game
pub live is_unreadable = @saved.is_unreadable

// Deals a new season in place of `shown`, which is none on the title page.
pub action start(shown: Game?) {
  skip if running

  replace_shown(shown, Game(deal(Random.below(1 << 40))))
  show_top()
  await sleep(pause_between_moves)
}

pub fn start_over() {
  shown = @game
  detail = "This season will be lost, and Iris will forget all that she has seen."
  if await dialog.confirm(
    "Start over?",
    detail: detail,
    accept: "Start a new season",
    is_destructive: true,
  ) {
    start(shown)
  }
}

// Makes a move, unless it comes during the pause after the last one.
pub action play(move: Move) {
  skip if running

  if start.running { return }
  shown = @game else return
  if not await is_agreed(shown, move) { return }
  sight = sight_after(shown, move)
  play_in(shown, move)
  await sight.show()
  await sleep(pause_between_moves)
}

// This is for marks, which neither wait out the pause nor start one. A mark puts no new button
// under the pointer, and someone may well tick several in quick succession.
pub fn play_at_once(move: Move) {
  if @game is some(game) { play_in(game, move) }
}

// Asks first if the move would drop lessons that no try has, without their being taken back.
fn is_agreed(game: Game, move: Move) -> Bool {
  untried = if move is :use_lessons(_) { game.untried_count() } else { 0 }
  if untried == 0 { return true }
  await dialog.confirm(
    "Lose {untried.with_noun("untried lesson", "untried lessons")}?",
    detail: "This try’s lessons will take the place of your list.",
    accept: "Replace my lessons",
    is_destructive: true,
  )
}

fn play_in(shown: Game, move: Move) {
  var next = copy shown
  next.play(move)
  replace_shown(copy shown, next)
}

// `shown` is the game that was on show when the change was asked for. If another tab has played on
// since then, the change was meant for a game that has gone. So it's dropped, and this tab catches
// up.
pub fn replace_shown(shown: Game?, next: Game) {
  @saved.change(it => if it.game == shown { it.game = copy next })
}
