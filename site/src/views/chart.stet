// The parts that every chart is made of. A chart is a lane across the shift's hours, and is drawn
// in its own units: hours to the right, and its values upward.
import ../desk
import ../rules/calendar { Day, Hour, shift_hours }

pub view Lane(title: Str, low: Int, high: Int, label: view(), children: view(), ...div) {
  <div class="lane" ...>
    <div class="label">label()</div>
    <div
      class="plot"
      on.pointermove={desk.inspect(hour_at(event))}
      on.pointerleave={desk.inspect(none)}
    >
      <svg
        viewBox="0 {-high} {shift_hours} {high - low}"
        preserveAspectRatio="none"
        role="img"
        aria-label={title}
      >
        <g transform="scale(1 -1)">
          for day in Day.all[1..] { <path class="midnight" d="M{day.start} {low}V{high}"/> }
          children()
          <rect class="past" y={low} width={desk.shift.now()} height={high - low}/>
          <path class="now" d="M{desk.shift.now()} {low}V{high}"/>
          if desk.inspected is some(hour) { <path class="cursor" d="M{hour} {low}V{high}"/> }
        </g>
      </svg>
    </div>
    <div class="scale" aria-hidden="true">
      <span>{high.with_commas()}</span><span>{low.with_commas()}</span>
    </div>
  </div>
}

pub fn hour_at(event: PointerEvent) -> Hour {
  (event.x / event.width * F64(shift_hours)).floor().to_int_clamped(0, shift_hours - 1)
}

// A lane's name, and its value at the hour that's shown.
pub view Readout(name: Str, value: Str) {
  <span class="name">{name}</span>
  <b class="value">{value}</b>
}

// What the dispatcher's own schedule leads to, filled down to `base`.
pub view OwnTrace(points: Str, base: Int) {
  <polygon class="own-fill" points="0,{base} {points} {shift_hours},{base}"/>
  <polyline class="own" points={points}/>
}

// What the recommended plan leads to.
pub view PlanTrace(points: Str) {
  <polyline class="advised" points={points}/>
}

// The points of a line through a value at each moment from `from` on.
pub fn curve(value_at: fn(calendar.Time) -> F64, from: calendar.Time = 0) -> Text {
  var points = List<Text>()
  for time in from..=shift_hours { points.push("{time},{value_at(time).to_fixed(1)}") }
  points.join(" ")
}

// The points of a line that's level across each hour from `from` on.
pub fn steps(value_in: fn(Hour) -> Int, from: calendar.Time = 0) -> Text {
  var points = List<Text>()
  for hour in from..shift_hours {
    points.push("{hour},{value_in(hour)} {hour + 1},{value_in(hour)}")
  }

  points.join(" ")
}

// The days' names, which head the lanes. Each has a note of the caller's beside it.
pub view Days(note: view(Day), ...div) {
  <div class="lane days" ...>
    <div class="axis">
      for day in Day.all {
        <div class="day">
          <p><b>{day.label}</b> note(day)</p>
          <div class="ticks" aria-hidden="true">
            for hour in 0..24 by 6 { <span>{hour.zero_pad(2)}</span> }
          </div>
        </div>
      }
    </div>
  </div>
}

expect curve(time => F64(time) / 4.0, from: 70) == "70,17.5 71,17.8 72,18.0"
expect steps(hour => hour * 2, from: 70) == "70,140 71,140 71,142 72,142"
