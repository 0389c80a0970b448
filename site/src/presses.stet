// Drops the second half of a double click or tap, where the first has taken its control from under
// the pointer. Stet's own guard doesn't know when a button has come to stand for another row, and
// it lets through the `pointerdown` that paints a cell.
import browser
import ./geometry { Point }

const double_press_time = 500ms

// In pixels. A finger doesn't land twice on the very same point.
const double_press_reach = 24.0

// In pixels. A control that's only drawn as pushed in hasn't gone anywhere.
const least_move = 2.0

// `label` is what the control was called, and `miss` is how far outside it a finger landed.
data Press { spot: Point, control: Element, label: Text?, miss: F64 }

var held: Press? = none
var just_ended: Press? = none
var is_dropping = false

// These listeners capture, and so hear each press before any control does.
pub fn drop_second_halves(page: HTMLElement) {
  page.on_pointerdown(event => begin(event), capture: true)
  page.on_mousedown(event => if @is_dropping { drop(event) }, capture: true)
  page.on_click(event => finish(event), capture: true)
}

fn begin(event: browser.PointerEvent) {
  spot = Point { x: event.client_x, y: event.client_y }
  control = event.target_element?.closest("button, [role=button], dialog")
  @is_dropping = @just_ended is some(first) and is_second_half(first, spot, control)
  if @is_dropping { return drop(event) }
  @held =
    control.map(it => Press { spot, control: it, label: it.aria_label, miss: distance(spot, it) })
}

// A key's click has no count, and is never dropped.
fn finish(event: browser.PointerEvent) {
  if event.detail == 0 { return }
  if @is_dropping { drop(event) } else { remember_briefly() }
  @is_dropping = false
}

fn drop(event: Event) {
  event.prevent_default()
  event.stop_propagation()
}

// The time runs from the next frame, or a slow edit could use it all up. A control that's still
// there by then is forgotten, so that a later scroll isn't taken for the click's doing.
action remember_briefly() {
  restart if running

  @just_ended = @held.take()
  _ = await Window.next_frame()
  if @just_ended is some(press) and press.has_lost_control() { await sleep(double_press_time) }
  @just_ended = none
}

fn is_second_half(first: Press, spot: Point, control: Element?) -> Bool {
  is_same_control = control == first.control and not first.is_renamed()
  first.has_lost_control()
    and not is_same_control
    and spot.distance_to(first.spot) <= double_press_reach
}

fn Press.has_lost_control(self) -> Bool {
  @is_renamed() or distance(@spot, @control) - @miss >= least_move
}

// A row's × stays where it is, and takes the name of the next row.
fn Press.is_renamed(self) -> Bool { @control.aria_label != @label }

// A control that's been removed is at the window's corner.
fn distance(spot: Point, control: Element) -> F64 {
  box = control.get_bounding_client_rect()
  spot.distance_to(Point {
    x: spot.x.clamp(box.left, box.right),
    y: spot.y.clamp(box.top, box.bottom),
  })
}
