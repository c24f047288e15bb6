// A slider that a finger can scroll or zoom from. The browser's own jumps to a finger as soon as it
// lands, so this follows a finger itself, and leaves the mouse and the keys to the browser.
import ../hand

// The width of the thumb in pixels, half of which is left at each end of the track.
const thumb_width = 16.0

pub view Slider(level: Int, low: Int, high: Int, on.slide: Int, on.finish, ...input) {
  var is_touched = false

  fn slide_to(event: PointerEvent) {
    along = (event.x - thumb_width / 2.0) / (event.width - thumb_width)
    on.slide(low + (along * F64(high - low)).round().to_int_clamped(0, high - low))
  }

  fn let_go() {
    @is_touched = false
    on.finish()
  }

  <input
    type="range"
    min={low}
    max={high}
    value={level}
    on.input={if not @is_touched { on.slide(value) }}
    on.change={on.finish()}
    on.pointerdown={
      @is_touched = hand.is_finger(event)

      // A tap would otherwise be played again as a press of the mouse.
      if @is_touched { event.prevent_default() }
    }
    on.mousedown={if hand.is_dropped(event) { event.prevent_default() }}
    on.pointermove={if @is_touched and hand.follow(event) { slide_to(event) }}
    on.pointerup={let_go()}
    on.pointercancel={let_go()}
    on.click={
      if hand.is_tap(event) {
        slide_to(event)
        on.finish()
      }
    }
    ...
  />
}
