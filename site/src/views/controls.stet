// The dispatcher's own schedule. A slider sets a control from now on, and a stroke on its chart
// draws it hour by hour.
import icons { Icon }
import ../desk
import ../hand
import ../rules/calendar { Hour, shift_hours }
import ../rules/route { Station }
import ../rules/schedule { Control, Reach }
import ./chart { Days, Lane, OwnTrace, PlanTrace, Readout }
import ./outlook { DayOutcome }
import ./slider { Slider }

pub view Controls() {
  var reach = Reach.today

  <section class="panel controls" aria-label="Your schedule">
    <header>
      <hgroup>
        <h2 class="eyebrow">"Your schedule"</h2>
        <p>"Draw on a chart, by pointer or arrow keys, or move a slider."</p>
      </hgroup>
      <div class="row">
        <span id="reach" class="muted">"Sliders hold for"</span>
        <div class="segmented" role="group" aria-labelledby="reach">
          for choice in Reach.all {
            <button class="small" aria-pressed={choice == @reach} on.click={@reach = choice}>
              {choice.label}
            </button>
          }
        </div>
        <button class="small ghost" disabled={not desk.can_undo} on.click={desk.undo()}>
          <Icon name={icons.undo_2}/>"Undo"
        </button>
      </div>
    </header>
    <Days>
      view note(day) { <DayOutcome day={day}/> }
    </Days>
    for control in Control.all { <ControlLane control={control} reach={@reach}/> }
  </section>
}

// Undo takes back a change by hand, but doesn't turn the switch on again. So the second press of a
// double may set the schedule only while that's off.
view ControlLane(control: Control, reach: Reach) {
  live hours = desk.shift.schedule.hours
  live now = desk.shift.now()

  <Lane
    title="{control.label}, hour by hour"
    low={0}
    high={control.top}
    class="control control-{control.name}"
    role="group"
    aria-label="Draw {control.label} with the arrow keys"
    tabindex="0"
    data-repeatable={if desk.is_automatic { none } else { some("") }}
    on.keydown={if event.target_is_self { draw_by_key(control, event) }}
  >
    view label() {
      <Readout name={control.label} value="{@hours[desk.shown_hour].get(control)}{control.unit}"/>
      <Slider
        level={@hours[min(@now, shift_hours - 1)].get(control)}
        low={0}
        high={control.top}
        aria-label={control.label}
        disabled={desk.shift.is_over()}
        on.slide={desk.set(control, value, @now, reach.until(@now))}
        on.finish={desk.finish_edit()}
      />
    }
    <OwnTrace points={chart.steps(hour => @hours[hour].get(control))} base={0}/>
    if control.station is some(station) { <Unavailable station={station}/> }
    if desk.has_advice {
      <PlanTrace
        points={chart.steps(hour => desk.plan.schedule.hours[hour].get(control), from: @now)}
      />
    }
    <Canvas control={control}/>
  </Lane>
}

// The pen is at the hour that's being looked at, or at the present if that hour has gone.
fn draw_by_key(control: Control, event: KeyEvent) {
  if desk.shift.is_over() or event.ctrl or event.alt or event.meta { return }
  hour = max(desk.shown_hour, desk.shift.now())
  (along, rise) = match event.key {
    "ArrowLeft" => (-1, 0)
    "ArrowRight" => (1, 0)
    "ArrowUp" => (0, 1)
    "ArrowDown" => (0, -1)
    "PageUp" => (0, 10)
    "PageDown" => (0, -10)
    else => return
  }

  event.prevent_default()
  next = (hour + along).clamp(desk.shift.now(), shift_hours - 1)
  desk.inspect(next)
  if rise != 0 or event.shift {
    desk.set(control, desk.shift.schedule.hours[hour].get(control) + rise, next, next + 1)
    desk.finish_edit()
  }
}

// The load that a station can't reach while it's stopped or on its spare unit.
view Unavailable(station: Station) {
  tops = chart.steps(hour => desk.shift.forecast.top_load(station, hour))

  <polygon class="unavailable" points="0,100 {tops} {shift_hours},100"/>
}

data Point { hour: Hour, value: Int }

view Canvas(control: Control) {
  // Where the stroke has got to. Nothing is drawn until a press is known to be one.
  var pen: Point? = none

  fn point_of(event: PointerEvent) -> Point {
    value =
      ((1.0 - event.y / event.height) * F64(control.top)).round().to_int_clamped(0, control.top)
    Point { hour: chart.hour_at(event), value }
  }

  fn draw_to(point: Point) {
    for step in between(@pen else point, point) {
      desk.set(control, step.value, step.hour, step.hour + 1)
    }

    @pen = point
  }

  fn lift_pen() {
    @pen = none
    desk.finish_edit()
  }

  <rect
    class="canvas"
    role="presentation"
    width={shift_hours}
    height={control.top}
    on.pointerdown={if event.button == 0 { @pen = point_of(event) }}
    on.mousedown={
      if hand.is_dropped(event) { @pen = none }
      if @pen is some(point) and hand.follow(event) { draw_to(point) }
    }
    on.pointermove={if @pen is not none and hand.follow(event) { draw_to(point_of(event)) }}
    on.pointerup={lift_pen()}
    on.pointercancel={
      @pen = none
      desk.cancel_edit()
    }
    on.click={
      if hand.is_tap(event) {
        draw_to(point_of(event))
        lift_pen()
      }
    }
  />
}

// A point for each hour along a straight line, since a quick stroke skips hours between its events.
fn between(from: Point, to: Point) -> List<Point> {
  count = (to.hour - from.hour).abs()
  if count == 0 { return [to] }
  List.filled_by(count + 1, i => Point {
    hour: from.hour + i * (to.hour - from.hour).sign(),
    value: from.value + (to.value - from.value) * i / count,
  })
}
