// What the dispatcher's hand is doing. The page tells this of every press, wherever it falls, so
// that no control has to tell a scroll, a pinch or a double press for itself.
import browser
import ./desk

// A finger is `resting` until it has gone far enough to show whether it drags a control or moves
// the page. The mouse always drags.
type Gesture = resting(from: PointerEvent) | drag | moving_page

// By this many pixels, the browser has made up its own mind whether to scroll.
const resting_reach = 16.0

// A press makes a double with a click that came within so many milliseconds. A finger also has to
// land within so many pixels of it, while a mouse counts its own clicks.
const double_ms = 800.0
const double_reach = 32.0

var gesture = Gesture.drag

// How the latest press was let go, and the latest that counted as a click.
var last_lift: PointerEvent? = none
var last_click: PointerEvent? = none

// Whether the latest press came soon after that click, and near it.
var is_soon = false
var is_near = false

pub fn is_finger(event: PointerEvent) -> Bool { event.touch or event.pen }

fn is_only_finger(event: PointerEvent) -> Bool {
  browser.event_of(event.handle)?.as<browser.PointerEvent>()?.is_primary != false
}

// In the screen's pixels, however far the page is zoomed.
fn distance(from: PointerEvent, to: PointerEvent) -> F64 {
  zoom = window.visual_viewport?.scale else 1.0
  zoom * (to.client_x - from.client_x).hypot(to.client_y - from.client_y)
}

pub fn press(event: PointerEvent) {
  if @last_click is some(last) {
    @is_soon = event.time_stamp - last.time_stamp < double_ms
    @is_near = is_finger(event) and distance(last, event) <= double_reach
  }

  if not is_finger(event) {
    @gesture = :drag
  } else if is_only_finger(event) {
    @gesture = :resting(event)
  } else {
    // The first finger of a pinch may have begun to drag before the second came down.
    @gesture = :moving_page
    desk.cancel_edit()
  }
}

pub fn lift(event: PointerEvent) { @last_lift = event }

// Takes a move of a pointer that went down on a control, and says whether it's dragging that.
pub fn follow(event: PointerEvent) -> Bool {
  if @gesture is :resting(from) and distance(from, event) > resting_reach {
    is_sideways = (event.client_x - from.client_x).abs() > (event.client_y - from.client_y).abs()
    @gesture = if is_sideways { :drag } else { :moving_page }
  }

  @gesture is :drag
}

// Whether a click is a finger's tap on a control, and not on its label. A touch that only stops the
// page from coasting makes no click.
pub fn is_tap(click: PointerEvent) -> Bool {
  @gesture is :resting(_) and click.click_count > 0 and 0.0 <= click.y <= click.height
}

// Whether the mouse has gone down for the second click of a double, which is going to be dropped.
pub fn is_dropped(event: PointerEvent) -> Bool {
  event.click_count > 1
    and is_unwanted(browser.event_of(event.handle)?.as<MouseEvent>() else return false)
}

// A control that takes every press says `data-repeatable`. A key's click has a count of 0.
fn is_unwanted(event: MouseEvent) -> Bool {
  @is_soon
    and (event.detail > 1 or (event.detail == 1 and @is_near))
    and event.target_element?.closest("[data-repeatable]") is none
}

// This hears a click before the control under it does, so it covers any that's added later.
task drop_second_clicks {
  document.on_click(event => hear_click(event), capture: true)
  await until false
}

fn hear_click(event: MouseEvent) {
  if is_unwanted(event) {
    event.prevent_default()
    event.stop_propagation()
  } else if event.detail > 0 {
    @last_click = @last_lift
  }
}
