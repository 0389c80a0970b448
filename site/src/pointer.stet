// A click changes only what was pressed, however the page moves under the pointer. That takes two
// rules: one for when a press on a cell becomes a drag, and one for double clicks.
import browser
import ./geometry { Point }
import ./plant
import ./rules/recipe { Cell, Recipe }

// It's measured in the window, and so stays put if the page moves.
fn spot_of(event: Event?) -> Point {
  pointed = event?.as<browser.MouseEvent>() else panic("the event has no pointer")
  Point { x: pointed.client_x, y: pointed.client_y }
}

// A drag across the grid paints or clears the block between two cells.
data Drag { from: Cell, to: Cell, paints: Bool, pressed_at: Point }

// In pixels. A hand may shake this much in a click.
const most_shake = 4.0

var drag: Drag? = none

// A drag shows as it's drawn, but isn't saved until it ends.
pub fn with_drag(take recipe: Recipe) -> Recipe {
  if @drag is some(drag) { recipe.paint(drag.from, drag.to, drag.paints) }
  recipe
}

// Only the main button paints, and the first cell decides whether the drag paints or clears.
pub fn begin_drag(cell: Cell, event: PointerEvent) {
  if event.button != 0 { return }
  pressed_at = spot_of(browser.event_of(event.handle))
  @drag = Drag { from: cell, to: cell, paints: not plant.saved_recipe.is_painted(cell), pressed_at }
}

// Another cell can come under a pointer that hasn't moved, and that isn't a drag.
pub fn extend_drag(cell: Cell, event: PointerEvent) {
  so_far = @drag else return
  moved = spot_of(browser.event_of(event.handle)).distance_to(so_far.pressed_at)
  to = if moved > most_shake { cell } else { so_far.from }
  if to != so_far.to { @drag = Drag { ..so_far, to } }
}

pub fn end_drag() {
  ended = @drag.take() else return
  plant.change(it => it.paint(ended.from, ended.to, ended.paints))
}

pub fn cancel_drag() { @drag = none }

// The button may be let go anywhere, or in another window.
task end_drag_anywhere {
  run while @drag is not none

  await Window.wait_for(["pointerup", "blur"])
  end_drag()
}

const double_press_time = 500ms

// In pixels. A finger doesn't land twice on the very same point.
const double_press_reach = 24.0

// In pixels. A control that's only drawn as pushed in hasn't gone anywhere.
const least_move = 2.0

// `label` is what the control was called, and `miss` is how far outside it a finger landed.
data Press { spot: Point, control: Element, label: Text?, miss: F64 }

var under_way: Press? = none
var just_ended: Press? = none
var is_dropping = false

// Drops the second half of a double click or tap, where the first has taken its control from under
// the pointer. Stet's own guard doesn't know when a button has come to stand for another row, and
// it lets through the `pointerdown` that paints a cell. These listeners capture, and so hear each
// press before any control does.
pub fn drop_second_halves(page: HTMLElement) {
  page.on_pointerdown(event => keep_or_drop_press(event), capture: true)
  page.on_mousedown(event => if @is_dropping { drop(event) }, capture: true)
  page.on_click(event => keep_or_drop_click(event), capture: true)
}

fn keep_or_drop_press(event: browser.PointerEvent) {
  spot = spot_of(event)
  control = event.target_element?.closest("button, [role=button], dialog")
  @is_dropping = @just_ended is some(first) and is_second_half(first, spot, control)
  if @is_dropping { return drop(event) }
  @under_way = control.map(it => Press {
    spot,
    control: it,
    label: it.aria_label,
    miss: distance_outside(it, spot),
  })
}

// A key's click has no count, and is never dropped.
fn keep_or_drop_click(event: browser.PointerEvent) {
  if event.detail == 0 { return }
  if @is_dropping { drop(event) } else { remember_briefly() }
  @is_dropping = false
}

fn drop(event: Event) {
  event.prevent_default()
  event.stop_propagation()
}

// The time runs from the next frame, or a slow edit could use it all up. A control that's still
// there by then is forgotten, so that a later scroll isn't taken for the click's doing.
action remember_briefly() {
  restart if running

  @just_ended = @under_way.take()
  _ = await Window.next_frame()
  if @just_ended is some(press) and press.has_lost_control() { await sleep(double_press_time) }
  @just_ended = none
}

fn is_second_half(first: Press, spot: Point, control: Element?) -> Bool {
  is_same_control = control == first.control and not first.is_renamed()
  first.has_lost_control()
    and not is_same_control
    and spot.distance_to(first.spot) <= double_press_reach
}

fn Press.has_lost_control(self) -> Bool {
  @is_renamed() or distance_outside(@control, @spot) - @miss >= least_move
}

// A row's × stays where it is, and takes the name of the next row.
fn Press.is_renamed(self) -> Bool { @control.aria_label != @label }

// A control that's been removed is at the window's corner.
fn distance_outside(control: Element, spot: Point) -> F64 {
  box = control.get_bounding_client_rect()
  spot.distance_to(Point {
    x: spot.x.clamp(box.left, box.right),
    y: spot.y.clamp(box.top, box.bottom),
  })
}
