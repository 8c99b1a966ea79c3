// What's in sight after a move, since what a move does may be far from its button.
import page { Rect }
import ./rules/game { Game, Move }
import ./screens/lessons { answers_id, leave_button, list_id, remark_id, tell_button, telling_id }

pub type Sight =
  | unchanged
  | top
  // Her answer to a lesson, and the row of buttons that gave it.
  | answer(row_id: HtmlName)
  | list
  | held(Place)

// An element, and where it is in the window.
pub type Place { selector: Text, box: Rect }

// Call this before the move is made in `game`, since it may measure the page as it stands.
pub fn sight_after(game: Game, move: Move) -> Sight {
  match move {
    :go_on | :rewind => :top
    :teach(:staged(lesson)) => :answer(answers_id(lesson.dilemma))
    :teach(:never_mind_the_goose) => :answer(telling_id)
    :use_lessons(_) => :list
    :cancel_lesson(_) => place_to_hold(game).map(it => Sight.held(it)) else :unchanged
    :answer(_) | :take_back | :object(_, _) => :unchanged
  }
}

pub fn Sight.show(self) {
  match self {
    :unchanged => {}
    :top => show_top()
    :answer(row_id) => {
      // The buttons go last, so that they can take back the room that's left under her answer.
      Window.scroll_into_view(remark_id)
      Window.scroll_into_view(row_id)
    }
    :list => {
      // The focus comes too, or the next key would go to a button that's out of sight.
      Window.focus(list_id)
      Window.scroll_into_view(list_id)
    }
    :held(place) => await place.restore()
  }
}

// "top" is the id of the whole page, in app.stet.
pub fn show_top() { Window.scroll_to("top") }

// Taking back a lesson changes what's above the buttons, and may send her remark back under the
// picture, where the browser would scroll to follow it.
//
// The six answers move as one with "Never mind the goose", and "Go on vacation" stays below it, so
// holding that button keeps them all in sight. Once it's off the top of the window, there's only
// "Go on vacation" to hold, and only if the list will be empty.
fn place_to_hold(game: Game) -> Place? {
  buttons = try place_of(tell_button)
  if buttons.box.y + buttons.box.height > 0.0 { return buttons }
  if game.lessons.size == 1 { place_of(leave_button) } else { none }
}

fn place_of(selector: Text) -> Place? { Place { selector, box: try page.rect(selector) } }

// Scrolls the element back to where it was, before the browser has shown the change.
fn Place.restore(self) {
  await next_draw()

  // It has gone if another tab has left the lessons.
  box = page.rect(@selector) else return
  if box.y == @box.y { return }
  whole = page.rect("html") else panic("the page isn't drawn")
  scrolled = box.y - whole.y - @box.y

  // A scroll is in whole pixels, so it's rounded away from the edge that could cut a button.
  is_at_foot = @box.y + @box.height > F64(Window.size().1 - 1)
  rounded = if is_at_foot { scrolled.ceil() } else { scrolled.floor() }
  Window.scroll("html", 0, rounded.to_int() else panic("a position isn't a number"))
}
