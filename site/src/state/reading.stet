// Which figure she has touched, and how far down its working she has read.
import ../working/figures { Figure }
import ../working/trails { still_standing, trail_from }
import ./desk

var opened: List<Figure> = []

// The element that gets the focus back, if she came to the working by the keyboard.
var came_from: Text? = none

pub live trail = still_standing(desk.sheet.ledger, @opened)

// What the deepest open figure is made of, which the sheet points out.
pub live sources: List<Figure> = if @trail.last() is some(last) {
  desk.sheet.ledger.sources(last)
} else {
  []
}

pub fn open(figure: Figure) {
  @opened = [figure]
  @came_from = none
}

// The working comes after hundreds of figures, which is too far to Tab.
pub fn open_by_key(figure: Figure, element: Str) {
  open(figure)
  @came_from = element
  Window.focus("working")
}

pub fn close() {
  @opened = []
  if @came_from.take() is some(element) { Window.focus(element) }
}

pub fn back_to(depth: Int) { @opened.truncate(depth + 1) }

// Opens one line of the working at `depth`, or folds it if it's open.
pub fn unfold(depth: Int, source: Figure) {
  was_open = @trail.get(depth + 1) == source
  back_to(depth)
  if not was_open { @opened.push(source) }
}

pub fn unfold_to_the_end() {
  var above = @trail
  last = above.pop() else return
  @opened = above + trail_from(desk.sheet.ledger, last)
}
