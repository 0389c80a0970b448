// The recipe that's on the page. It's saved in the browser, and each change can be undone.
import storage
import extra/undo
import widgets/dialog
import ./examples { Example }
import ./geometry { Point }
import ./rules/recipe { Cell, Pauses, Recipe }

// A drag across the grid, which paints or clears the block between two cells. `pressed_at` is in
// the window, and so stays put if the page moves.
data Stroke { from: Cell, to: Cell, paints: Bool, pressed_at: Point }

// In pixels. A hand may shake this much in a click.
const most_shake = 4.0

var history = undo.History<Recipe>.new()
var stroke: Stroke? = none

live store = storage.slot("recipe", Example.polyester.recipe(), on.outside_change: @history.clear())

// A stroke shows as it's drawn, but isn't saved until it ends.
pub live recipe = with_stroke(@store.value, @stroke)
pub live is_unreadable = @store.is_unreadable
pub live can_undo = @history.can_undo()
pub live can_redo = @history.can_redo()

fn with_stroke(take painted: Recipe, under_way: Stroke?) -> Recipe {
  if under_way is some(drag) { painted.paint(drag.from, drag.to, drag.paints) }
  painted
}

// Another tab may have saved without this one hearing of it yet, so whatever saves starts from
// here.
fn newest() -> Recipe {
  @store.read_again()
  @store.value
}

// Makes a change as one step of Undo.
pub fn change(make_change: fn(edit Recipe)) {
  before = newest()
  var next = copy before
  make_change(edit next)
  if next == before { return }
  @history.record(before)
  @store.set(next)
}

// Undo doesn't outlast a reload, so this asks before it replaces anything but an example.
pub action open(opened: Recipe, question: Text) {
  queue if running

  current = newest()
  has_own_work = not Example.all.any(example => example.recipe() == current)
  if has_own_work and opened != current {
    detail = "It will replace the batch that you've painted."
    if not await dialog.confirm(question, detail: detail, accept: "Open it") { return }
  }

  change(it => it = copy opened)
}

pub fn use_pauses(pauses: Pauses) { change(it => it.use_pauses(pauses)) }

pub fn undo() {
  @stroke = none
  var earlier = newest()
  if @history.undo(edit earlier) { @store.set(earlier) }
}

pub fn redo() {
  @stroke = none
  var later = newest()
  if @history.redo(edit later) { @store.set(later) }
}

pub fn toggle(cell: Cell) { change(it => it.paint(cell, cell, not it.is_painted(cell))) }

// The first cell decides whether the stroke paints or clears.
pub fn begin_stroke(cell: Cell, pressed_at: Point) {
  @stroke = Stroke { from: cell, to: cell, paints: not @store.value.is_painted(cell), pressed_at }
}

// Another cell can come under a pointer that hasn't moved, and that isn't a drag.
pub fn extend_stroke(cell: Cell, pointer: Point) {
  drag = @stroke else return
  to = if pointer.distance_to(drag.pressed_at) > most_shake { cell } else { drag.from }
  if to != drag.to { @stroke = Stroke { ..drag, to } }
}

pub fn end_stroke() {
  drag = @stroke.take() else return
  change(it => it.paint(drag.from, drag.to, drag.paints))
}

pub fn cancel_stroke() { @stroke = none }

// The button may be let go anywhere, or in another window.
task end_stroke_anywhere {
  run while @stroke is not none

  await Window.wait_for(["pointerup", "blur"])
  end_stroke()
}
