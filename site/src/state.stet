// The game in progress, which the browser keeps between visits.
import json { Json }
import storage
import widgets/dialog
import ./place
import ./rules/almanac { deal }
import ./rules/game { Game, Move }

pub data Saved { game: Game? = none }

pub Saved is Json { is_saved = true }

// Most moves put a new button under the pointer, which a double click mustn't press.
pub const pause_between_moves = 300ms

live saved = storage.slot("foreman", Saved {})
pub live game = @saved.value.game
pub live is_unreadable = @saved.is_unreadable

// Deals a new season in place of `shown`, which is none on the title page.
pub action start(shown: Game?) {
  skip if running

  replace_shown(shown, Game(deal(Random.below(1 << 40))))
  Window.scroll_to("top")
  await sleep(pause_between_moves)
}

pub fn start_over() {
  shown = @game
  detail = "This season will be lost, and Iris will forget all that she has seen."
  if await dialog.confirm(
    "Start over?",
    detail: detail,
    accept: "Start a new season",
    is_destructive: true,
  ) {
    start(shown)
  }
}

pub action play(move: Move) {
  skip if running

  if start.running { return }
  shown = @game else return
  if move is :use_lessons(_) and not await may_replace_lessons(shown) { return }
  held = if move is :cancel_lesson(_) { place.to_hold(shown.lessons.size == 1) } else { none }
  play_in(shown, move)
  show_outcome(move)
  if held is some(spot) { await spot.restore() }
  await sleep(pause_between_moves)
}

// Scrolls to what the move did, which may be far from its button.
fn show_outcome(move: Move) {
  match move {
    :go_on | :rewind => Window.scroll_to("top")
    :teach(lesson) => {
      pressed = if lesson is :staged(staged) { "answers-{staged.dilemma.name}" } else { "telling" }

      // The button goes last, so that it can take back the room that's left under her answer.
      Window.scroll_into_view("iris")
      Window.scroll_into_view(pressed)
    }
    :use_lessons(_) => {
      // The focus comes too, or the next key would go to a button that's out of sight.
      Window.focus("syllabus")
      Window.scroll_into_view("syllabus")
    }
    else => {}
  }
}

// Asks first, unless nothing would be lost.
fn may_replace_lessons(game: Game) -> Bool {
  untried = game.untried_count()
  if untried == 0 { return true }
  await dialog.confirm(
    "Lose {untried.with_noun("untried lesson", "untried lessons")}?",
    detail: "This try’s lessons will take the place of your list.",
    accept: "Replace my lessons",
    is_destructive: true,
  )
}

pub fn play_at_once(move: Move) {
  if @game is some(game) { play_in(game, move) }
}

fn play_in(shown: Game, move: Move) {
  var next = copy shown
  next.play(move)
  replace_shown(copy shown, next)
}

// `shown` is the game that was on show when the change was asked for. If another tab has played on
// since then, the change was meant for a game that has gone. So it's dropped, and this tab catches
// up.
pub fn replace_shown(shown: Game?, next: Game) {
  @saved.change(it => if it.game == shown { it.game = copy next })
}
