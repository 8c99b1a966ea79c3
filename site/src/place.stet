// Keeps the foreman's place while a lesson is taken back. That changes what's above the buttons,
// and may send her remark back under the picture, where the browser would scroll to follow it.
import page { Rect }

// An element, and where it is in the window.
pub type Place { selector: Literal, box: Rect }

// The six answers move as one with "Never mind the goose", and "Go on vacation" stays below it, so
// holding that button keeps them all in sight. Once it's off the top of the window, there's only
// "Go on vacation" to hold, and only if the list will be empty.
pub fn to_hold(empties_list: Bool) -> Place? {
  buttons = try place_of("#telling button")
  if buttons.box.y + buttons.box.height > 0.0 { return buttons }
  if empties_list { place_of("#syllabus .primary") } else { none }
}

fn place_of(selector: Literal) -> Place? { Place { selector, box: try page.rect(selector) } }

// Scrolls the element back to where it was, before the browser has shown the change.
pub fn Place.restore(self) {
  await next_draw()

  // It has gone if another tab has left the lessons.
  box = page.rect(@selector) else return
  if box.y == @box.y { return }
  whole = page.rect("html") else panic("the page isn't drawn")
  scrolled = box.y - whole.y - @box.y

  // A scroll is in whole pixels, so it's rounded away from the edge that could cut a button.
  is_at_foot = @box.y + @box.height > F64(Window.size().1 - 1)
  rounded = if is_at_foot { scrolled.ceil() } else { scrolled.floor() }
  Window.scroll("html", 0, rounded.to_int() else panic("a position isn't a number"))
}
