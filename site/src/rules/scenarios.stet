// The shifts that can be worked: what's known at the start of each, and the news that will come.
import random
import ./calendar { Day, Hour, day_of }
import ./forecast { Buyer, Forecast }
import ./line { Line }
import ./orders { Orders, Rate }
import ./outages { Fix }
import ./reserves { Reserve }
import ./route { Station }
import ./schedule { Setting }
import ./weather { Front, Weather }

// `change` asks for so many more tonnes on a day, or fewer. `move` asks for so many of a day's
// border total to be sent on the next day instead.
pub type Event =
  | front(Front)
  | change(buyer: Buyer, day: Day, tonnes: Int)
  | trip(Station)
  | mend(Station, Fix)
  | reserve(Reserve)
  | move(day: Day, tonnes: Int)

pub data Dated { at: Hour, event: Event }

pub table Scenario | label: Str       | blurb: Str {
  first_frost      | "First frost"    | "Hard cold is forecast for Tuesday. Pack the line in time, and everyone can be served."
  moving_target    | "Moving target"  | "The weather is kind, but the buyers keep changing their minds."
  tired_machines   | "Tired machines" | "The compressors are overdue for service. Each trip needs its own answer."
  long_night       | "The long night" | "Deep cold, high orders and a failure at the worst hour. Someone will go short."
  surprise         | "Surprise me"    | "New weather, orders and faults each time."
}

// Every shift is handed a line at these pressures, and controls that are set for mild weather.
pub fn opening_line() -> Line { Line.at([67, 57, 63, 56, 60, 55]) }

pub const standing = Setting { loads: [86, 55, 44], border: 450 }

pub data Setup { forecast: Forecast, script: List<Dated> }

// `seed` matters only to a surprise.
pub fn Scenario.setup(self, seed: Int) -> Setup {
  match self {
    :first_frost => Setup {
      forecast: opening(150, [Front { from: 26, until: 54, degrees: 17 }]),
      script: [
        Dated { at: 9, event: :change(:border, :monday, 450) },
        Dated { at: 19, event: :front(Front { from: 36, until: 52, degrees: 4 }) },
        Dated { at: 39, event: :trip(:crag) },
        Dated { at: 58, event: :change(:border, :wednesday, 500) },
      ],
    }
    :moving_target => Setup {
      forecast: opening(140, [Front { from: 50, until: 66, degrees: 7 }]),
      script: [
        Dated { at: 6, event: :change(:border, :tuesday, 2200) },
        Dated { at: 15, event: :change(:border, :monday, -900) },
        Dated { at: 31, event: :change(:power, :tuesday, 1300) },
        Dated { at: 42, event: :change(:border, :wednesday, -1500) },
        Dated { at: 59, event: :change(:border, :wednesday, 2400) },
      ],
    }
    :tired_machines => Setup {
      forecast: opening(150, [Front { from: 20, until: 60, degrees: 8 }]),
      script: [
        Dated { at: 7, event: :trip(:crag) },
        Dated { at: 29, event: :trip(:ashby) },
        Dated { at: 46, event: :change(:border, :wednesday, 600) },
        Dated { at: 63, event: :trip(:brook) },
      ],
    }
    :long_night => Setup {
      forecast: opening(170, [Front { from: 22, until: 58, degrees: 19 }]),
      script: [
        Dated { at: 8, event: :change(:border, :tuesday, 1000) },
        Dated { at: 17, event: :front(Front { from: 34, until: 56, degrees: 8 }) },
        Dated { at: 40, event: :trip(:ashby) },
        Dated { at: 53, event: :change(:power, :wednesday, 700) },
      ],
    }
    :surprise => surprise(seed)
  }
}

fn opening(power: Rate, take fronts: List<Front>) -> Forecast {
  Forecast {
    weather: Weather { mean: 5, fronts },
    border: Orders.flat(standing.border),
    power: Orders.flat(power),
  }
}

// One piece of news comes in each of five stretches of the shift.
fn surprise(seed: Int) -> Setup {
  var rng = random.new(seed)
  forecast = opening(120 + 10 * rng.below(5), [random_front(edit rng, 18, 14)])
  var script = List<Dated>()
  for stretch in 0..5 {
    at = 4 + 12 * stretch + rng.below(10)
    event: Event = match rng.below(5) {
      0 => :front(random_front(edit rng, at + 3, 8))
      1 => :trip(Station.all[rng.below(3)])
      2 => :change(:power, day_of(at), 200 + 100 * rng.below(6))
      3 => :change(:border, day_of(at), -300 - 100 * rng.below(6))
      else => :change(:border, day_of(at + 9), 400 + 100 * rng.below(10))
    }

    script.push(Dated { at, event })
  }

  Setup { forecast, script }
}

fn random_front(edit rng: random.Rng, earliest: Hour, degrees: Int) -> Front {
  from = min(earliest + rng.below(12), 66)
  Front { from, until: min(from + 12 + rng.below(18), 72), degrees: degrees - 4 + rng.below(9) }
}
