// The picture of the pipeline, at the present hour or at the one that's being pointed at.
import ../desk
import ../rules/calendar
import ../rules/line { Line }
import ../rules/route { Customer, Section, Station }
import ../rules/shortfalls
import ../words
import ./scenery { ground }

const pipe_y = 212
const tank_width = 130
const tank_height = 56
const border_x = 1196

// The sections lie in pairs, with room for a station before each pair.
fn left_of(section: Section) -> Int { 170 + Int(section) / 2 * 352 + Int(section) % 2 * 142 }

pub view Pipeline() {
  live hour = desk.shown_hour
  live reading = desk.course.projection.readings[@hour]
  live line = desk.course.projection.line_at(desk.shown_time)
  live celsius = desk.shift.forecast.weather.temperature(@hour)

  <figure class.running={desk.is_playing}>
    <svg
      viewBox="0 0 {scenery.width} {scenery.height}"
      role="img"
      aria-label="The pipeline, from the gas field to the border"
    >
      <scenery.Sky hour={@hour} celsius={@celsius}/>
      <Pipe d="M50 {ground + 3}V{pipe_y}H{border_x}V{ground + 3}" is_flowing={true}/>
      <g class="place field" transform="translate(50 {ground})">
        <scenery.Derrick/>
        <Sign name="Gas field" figure={words.rate(@reading.flows.entered)}/>
      </g>
      for customer in Customer.all {
        <Offtake customer={customer} kg={@reading.flows.delivered.of(customer)} hour={@hour}/>
      }
      for section in Section.all { <Tank section={section} line={@line}/> }
      for i, station in Station.all key station {
        <Compressor
          station={station}
          load={@reading.loads[i]}
          top={desk.shift.forecast.top_load(station, @hour)}
        />
      }
    </svg>
    <figcaption class.away={desk.shown_time != desk.shift.now()}>
      "{tense(desk.shown_time, desk.shift.now())} · {calendar.stamp(desk.shown_time)} · {words.degrees(@celsius)}"
    </figcaption>
  </figure>
}

fn tense(shown: Int, now: Int) -> Str {
  if shown > now { "Projected" } else if shown < now { "Earlier" } else { "Now" }
}

view Pipe(d: Str, is_flowing: Bool) {
  <path class="pipe" d={d}/>
  if is_flowing { <path class="stream" d={d}/> }
}

view Sign(name: Str, figure: Str, is_alarming: Bool = false) {
  <text class="sign name" y="-100">{name}</text>
  <text class="sign figure" class.alarming={is_alarming} y="-81">{figure}</text>
}

view Offtake(customer: Customer, kg: Int, hour: calendar.Hour) {
  x = if customer == :border { border_x } else { left_of(customer.section) + tank_width / 2 }
  is_short = shortfalls.missed(desk.course.projection, desk.shift.forecast, customer, hour) > 0

  if customer != :border { <Pipe d="M{x} {pipe_y}V{ground + 3}" is_flowing={kg > 0}/> }
  <g class="place {customer.name}" transform="translate({x} {ground})">
    match customer {
      :homes => <scenery.Town is_short={is_short}/>
      :border => <scenery.BorderPost is_short={is_short}/>
      :power => <scenery.PowerStation is_short={is_short}/>
    }
    <Sign
      name={customer.label}
      figure={if is_short { "{words.rate(kg)}, short" } else { words.rate(kg) }}
      is_alarming={is_short}
    />
  </g>
}

// A section is drawn as a tank, which is empty at its lowest pressure and full at its highest.
view Tank(section: Section, line: Line) {
  pressure = line.pressure(section)
  fullness = (pressure - F64(section.floor)) / F64(section.ceiling - section.floor)
  level = fullness * F64(tank_height - 6)

  <g
    class="tank {section.name}"
    class.low={pressure < F64(section.floor + 1)}
    transform="translate({left_of(section)} {pipe_y - tank_height / 2})"
  >
    <rect class="hull" width={tank_width} height={tank_height} rx="7"/>
    <rect
      class="level"
      x="3"
      y={F64(tank_height - 3) - level}
      width={tank_width - 6}
      height={level.round_to(1)}
      rx="4"
    />
    <text class="pressure" x={tank_width / 2} y="35">{words.pressure(pressure)}</text>
    <text class="name" x={tank_width / 2} y={tank_height + 21}>{section.label}</text>
  </g>
}

view Compressor(station: Station, load: Int, top: Int) {
  x = left_of(station.feeds) - 40

  <g
    class="station {station.name}"
    class.stopped={top == 0}
    class.spare={0 < top < 100}
    class.turning={load > 0}
    transform="translate({x} {pipe_y})"
  >
    <path class="shed" d="M-19-56v-16l19-9 19 9v16z"/>
    <circle class="lamp" cy="-66" r="4"/>
    <path class="shaft" d="M0-53v28"/>
    <circle class="casing" r="24"/>
    <circle
      class="dial"
      r="24"
      pathLength="100"
      stroke-dasharray="{load} 100"
      transform="rotate(-90)"
    />
    <path
      class="rotor"
      d="M0 0q-9-7 0-17 7 8 0 17q7-9 17 0-8 7-17 0q9 7 0 17-7-8 0-17q-7 9-17 0 8-7 17 0"
    />
    <text class="sign name" y="-108">{station.label}</text>
    <text class="sign figure" class.alarming={top == 0} y="-89">
      if top == 0 { "Stopped" } else if top < 100 { "{load}%, spare" } else { "{load}%" }
    </text>
  </g>
}
