// The land that the pipeline crosses. Each building stands on the point that it's drawn at.
import ../rules/calendar { Hour, hours_per_day }

pub const width = 1260
pub const height = 276
pub const ground = 156

pub view Sky(hour: Hour, celsius: F64) {
  of_day = F64(hour % hours_per_day)
  sun_height = ((of_day - 6.5) / 11.0 * 180.0).to_radians().sin()
  daylight = (sun_height * 1.6 + 0.25).clamp(0.0, 1.0)
  frost = (-celsius / 8.0).clamp(0.0, 1.0)

  <linearGradient id="night-sky" x2="0" y2="1">
    <stop stop-color="#070d1f"/>
    <stop offset="1" stop-color="#1b2a52"/>
  </linearGradient>
  <linearGradient id="day-sky" x2="0" y2="1">
    <stop stop-color="#1f4f86"/>
    <stop offset="1" stop-color="#7aa6c9"/>
  </linearGradient>
  <rect width={width} height={ground} fill="url(#night-sky)"/>
  for i in 0..46 {
    <circle
      class="star"
      cx={i * 277 % width}
      cy={6 + i * i * 37 % 96}
      r={if i % 4 == 0 { 1.2 } else { 0.7 }}
    />
  }
  <rect class="fades" width={width} height={ground} fill="url(#day-sky)" opacity={daylight}/>
  <circle
    class="sun fades"
    cx={(of_day - 5.0) * 90.0}
    cy={165.0 - 148.0 * sun_height}
    r="12"
    opacity={daylight}
  />
  <path
    class="far"
    d="M0 156V138l120-6 130 8 150-16 110 10 140-20 90 14 110-34 60 20 80-52 50 34 60-44 70 52 90-30V156z"
  />
  <path
    class="snow fades"
    opacity={0.15 + 0.6 * frost}
    d="M966 78l24-20 26 18-16-2-10 8-9-7zM1074 67l26-19 28 21-17-3-11 9-10-9z"
  />
  <path class="near" d="M0 156v-8l200-4 180 5 220-9 180 6 170-20 130 8 180-14v36z"/>
  <g class="fades" opacity={frost}>
    <g class="falling">
      for i in 0..140 {
        // The second half repeats the first a sky higher, so that the fall can loop.
        flake = i % 70
        <circle
          class="snow"
          cx={flake * 181 % width}
          cy={flake * flake * 53 % ground - i / 70 * ground}
          r="1.3"
        />
      }
    </g>
  </g>
  <rect class="earth" y={ground} width={width} height={height - ground}/>
  <rect class="turf" y={ground - 1} width={width} height="4"/>
  <rect class="snow fades" y={ground - 2} width={width} height="5" opacity={frost}/>
}

pub view Derrick() {
  <path
    class="steel"
    d="M-15 0L-3-58h6L15 0M-12-14h24M-9-29H9M-6-44H6M-12-14L9-29L-6-44M12-14L-15 0"
  />
  <path class="flare" d="M0-60c-7-5-2-11 0-16 2 5 7 11 0 16z"/>
}

pub view PowerStation(is_short: Bool) {
  <g class="steam" class.out={is_short}>
    <circle cx="-19" cy="-55" r="8"/>
    <circle cx="-10" cy="-62" r="9"/>
    <circle cx="2" cy="-65" r="6"/>
  </g>
  <path class="wall" d="M-40 0q10-26 7-48h26q-3 22 7 48zM2 0v-24h22v-26h6v26h10V0z"/>
  <path class="lights" class.out={is_short} d="M8-17h6v6H8zM18-17h6v6h-6zM28-17h6v6h-6z"/>
}

pub view Town(is_short: Bool) {
  <path
    class="wall"
    d="M-58 0v-18l11-10 11 10V0zM-33 0v-44h24V0zM-6 0v-34l7-28 7 28V0zM11 0v-30h22V0zM36 0v-18l11-10 11 10V0z"
  />
  <path
    class="lights"
    class.out={is_short}
    d="M-50-15h6v7h-6zM-29-38h6v6h-6zM-19-38h6v6h-6zM-29-27h6v6h-6zM-19-16h6v6h-6zM-2-30h6v8h-6zM15-24h5v6h-5zM24-24h5v6h-5zM24-13h5v6h-5zM44-15h6v7h-6z"
  />
}

pub view BorderPost(is_short: Bool) {
  <path class="wall" d="M-24 0v-24h-4l6-8h34l6 8h-4V0z"/>
  <path class="lights" class.out={is_short} d="M-17-19h24v8h-24z"/>
  <path class="steel" d="M24 0v-60"/>
  <path class="flag" d="M25-60h22l-5 7 5 7H25z"/>
  <path class="frontier" d="M24 4v116"/>
}
