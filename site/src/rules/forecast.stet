// All that the console knows about the shift's hours: the weather, the orders and the outages.
import ./calendar { Day, Hour, Time }
import ./orders { Orders }
import ./outages { Fix, Outage, Work }
import ./route { Customer, Percent, Station, kg_per_tonne }
import ./weather { Weather }

pub data Forecast { weather: Weather, border: Orders, power: Orders, outages: List<Outage> = [] }

// The customers who place orders. Homes just take what the weather calls for.
pub table Buyer | customer: Customer {
  border        | :border
  power         | :power
}

pub fn Forecast.orders_of(self, buyer: Buyer) -> edit Orders {
  if buyer == :border { @border } else { @power }
}

// The tonnes that a customer wants in an hour.
pub fn Forecast.rate(self, customer: Customer, hour: Hour) -> Int {
  match customer {
    :homes => @weather.homes_rate(hour)
    :border => @border.hourly[hour]
    :power => @power.hourly[hour]
  }
}

pub fn Forecast.wanted_kg(self, customer: Customer, hour: Hour) -> Size {
  @rate(customer, hour) * kg_per_tonne
}

// The kilograms that have to cross the border by the end of a day.
pub fn Forecast.agreed_kg(self, day: Day) -> Int { @border.total(day) * kg_per_tonne }

pub fn Forecast.top_load(self, station: Station, hour: Hour) -> Percent {
  var top: Percent = 100
  for outage in @outages {
    if outage.station == station { top = min(top, outage.top_load(hour)) }
  }

  top
}

// Whether a station has tripped, and nobody has yet said how to mend it.
pub fn Forecast.needs_fix(self, station: Station) -> Bool {
  @outages.any(outage => outage.station == station and outage.work is none)
}

// Returns false for a station that's already stopped, which has nothing to trip.
pub fn Forecast.trip(edit self, station: Station, now: Hour) -> Bool {
  if @top_load(station, now) == 0 { return false }
  @outages.push(Outage { station, from: now })
  true
}

// Returns false if the station wasn't waiting for a fix.
pub fn Forecast.mend(edit self, station: Station, fix: Fix, now: Time) -> Bool {
  for edit outage in @outages {
    if outage.station == station and outage.work is none {
      outage.work = Work { fix, ordered: now }
      return true
    }
  }

  false
}
