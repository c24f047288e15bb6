// What the dispatcher's hand is doing. The page tells this of every press, wherever it falls, so
// that no control has to tell a slip of the hand for itself.
import browser

// A press makes a double with a click that came within so many milliseconds. A finger also has to
// land within so many pixels of it, while a mouse counts its own clicks.
const double_ms = 800.0
const double_reach = 32.0

// How the latest press was let go, and the latest that counted as a click.
var last_lift: PointerEvent? = none
var last_click: PointerEvent? = none

// Whether the latest press came soon after that click, and near it.
var is_soon = false
var is_near = false

fn is_finger(event: PointerEvent) -> Bool { event.touch or event.pen }

fn distance(from: PointerEvent, to: PointerEvent) -> F64 {
  (to.client_x - from.client_x).hypot(to.client_y - from.client_y)
}

pub fn press(event: PointerEvent) {
  last = @last_click else return
  @is_soon = event.time_stamp - last.time_stamp < double_ms
  @is_near = is_finger(event) and distance(last, event) <= double_reach
}

pub fn lift(event: PointerEvent) { @last_lift = event }

// Whether a click is the second of a double. One that comes from the keyboard has a count of 0.
pub fn is_second(click_count: Int) -> Bool {
  @is_soon and (click_count > 1 or (click_count == 1 and @is_near))
}

// This hears a click before the control under it does, so it covers any that's added later.
task drop_second_clicks {
  document.on_click(event => drop_if_second(event), capture: true)
  await until false
}

fn drop_if_second(event: MouseEvent) {
  if is_second(event.detail)
      and event.target_element?.closest("[data-allow-double-press]") is none {
    event.prevent_default()
    event.stop_propagation()
  } else if event.detail > 0 {
    @last_click = @last_lift
  }
}
