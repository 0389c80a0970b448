// Drops the second half of a double click or tap, where the first has taken its control away and so
// left another under the pointer. Stet's own guard doesn't know when a button has come to stand for
// another row, and it lets through the `pointerdown` that paints a cell.
import browser
import ./geometry { Point }

const double_press_time = 500ms

// In pixels. A finger doesn't land twice on the very same point.
const double_press_reach = 24.0

// In pixels. A control that's only drawn as pushed in hasn't gone anywhere.
const least_move = 2.0

// `label` and `center` are the control's, as it was pressed.
data Press { spot: Point, control: Element, label: Text?, center: Point }

var held: Press? = none
var just_ended: Press? = none
var is_dropping = false

// These listeners capture, and so hear each press before any control does.
pub fn drop_second_halves(page: HTMLElement) {
  page.on_pointerdown(event => begin(event), capture: true)
  page.on_mousedown(event => if @is_dropping { drop(event) }, capture: true)
  page.on_pointerup(_ => if not @is_dropping { remember_briefly() }, capture: true)
  page.on_click(event => finish(event), capture: true)
}

fn begin(event: browser.PointerEvent) {
  spot = Point { x: event.client_x, y: event.client_y }
  control = event.target_element?.closest("button, [role=button], dialog")
  @is_dropping = @just_ended is some(first) and is_second_half(first, spot, control)
  if @is_dropping { return drop(event) }
  @held =
    control.map(it => Press { spot, control: it, label: it.aria_label, center: center_of(it) })
}

fn is_second_half(first: Press, spot: Point, control: Element?) -> Bool {
  if spot.distance_to(first.spot) > double_press_reach { return false }

  // A row's × stays where it is, and takes the name of the next row.
  if first.control.aria_label != first.label { return true }
  control != first.control and center_of(first.control).distance_to(first.center) >= least_move
}

// A control that's been removed is at the window's corner.
fn center_of(control: Element) -> Point {
  box = control.get_bounding_client_rect()
  Point { x: box.x + box.width / 2.0, y: box.y + box.height / 2.0 }
}

// The time runs from the next frame, or a slow edit could use it all up.
action remember_briefly() {
  restart if running

  @just_ended = @held.take()
  _ = await Window.next_frame()
  await sleep(double_press_time)
  @just_ended = none
}

// A key's click has no count, and is never dropped.
fn finish(event: browser.PointerEvent) {
  if @is_dropping and event.detail > 0 { drop(event) }
  @is_dropping = false
}

fn drop(event: Event) {
  event.prevent_default()
  event.stop_propagation()
}
