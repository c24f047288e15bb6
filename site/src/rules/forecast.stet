// All that the console knows about the shift's hours: the weather, the orders and the outages.
import ./calendar { Day, Hour, Time, shift_hours }
import ./orders { Orders }
import ./outages { Fix, Outage, Work }
import ./route { Customer, Percent, Station, kg_per_tonne }
import ./weather { Weather }

// The outages are in the order of their trips.
pub data Forecast { weather: Weather, border: Orders, power: Orders, outages: List<Outage> = [] }

// The customers who place orders. Homes just take what the weather calls for.
pub table Buyer | customer: Customer {
  border        | :border
  power         | :power
}

pub fn Forecast.orders_of(self, buyer: Buyer) -> edit Orders {
  if buyer == :border { @border } else { @power }
}

// The tonnes that a customer wants in an hour.
pub fn Forecast.rate(self, customer: Customer, hour: Hour) -> Int {
  match customer {
    :homes => @weather.homes_rate(hour)
    :border => @border.hourly[hour]
    :power => @power.hourly[hour]
  }
}

pub fn Forecast.wanted_kg(self, customer: Customer, hour: Hour) -> Size {
  @rate(customer, hour) * kg_per_tonne
}

// The kilograms that have to cross the border by the end of a day.
pub fn Forecast.agreed_kg(self, day: Day) -> Int {
  claim result == @border.hourly[day.start..day.start + 24].sum() * 1000

  @border.total(day) * kg_per_tonne
}

pub fn Forecast.top_load(self, station: Station, hour: Hour) -> Percent {
  // A station is held by the latest of its own trips up to this hour, and by nothing else.
  claim every i, outage in @outages {
    is_latest = every later in i + 1..@outages.size {
      @outages[later].station != station or hour < @outages[later].from
    }

    if outage.station == station and outage.from <= hour and is_latest {
      result == outage.top_load(hour)
    }
  }

  claim result == 100 or any outage in @outages {
    outage.station == station and result == outage.top_load(hour)
  }

  latest = @outages.last_where(outage => outage.station == station and outage.from <= hour)
  latest?.top_load(hour) else 100
}

// When a station next runs at all, and when it's next whole. Either may be the shift's end.
pub data Recovery { restarts: Time, ends: Time }

pub fn Forecast.recovery(self, station: Station, now: Time) -> Recovery {
  Recovery { restarts: @first_hour_at(1, station, now), ends: @first_hour_at(100, station, now) }
}

fn Forecast.first_hour_at(self, load: Percent, station: Station, now: Time) -> Time {
  for hour in now..shift_hours {
    if @top_load(station, hour) >= load { return hour }
  }

  shift_hours
}

// Whether two forecasts say the same of an hour: its weather, its orders and its outages.
pub spec fn agree_on(before: Forecast, after: Forecast, hour: Hour) -> Bool {
  identical(after.weather.temperature(hour), before.weather.temperature(hour))
    and after.weather.homes_rate(hour) == before.weather.homes_rate(hour)
    and after.border.hourly[hour] == before.border.hourly[hour]
    and after.power.hourly[hour] == before.power.hourly[hour]
    and every station: Station {
      after.top_load(station, hour) == before.top_load(station, hour)
    }
}

// Whether two forecasts differ only in what one station can do from `now` on.
spec fn differ_only_for(before: Forecast, after: Forecast, station: Station, now: Int) -> Bool {
  identical(after, Forecast { ..before, outages: after.outages }) and every other: Station {
    every hour in 0..shift_hours {
      (other == station and hour >= now)
        or after.top_load(other, hour) == before.top_load(other, hour)
    }
  }
}

// Whether a station has tripped, and nobody has yet said how to mend it.
pub fn Forecast.needs_fix(self, station: Station) -> Bool {
  @outages.any(outage => outage.station == station and outage.work is none)
}

// The first station that's waiting for a fix, if any is.
pub fn Forecast.awaiting_fix(self) -> Station? {
  claim (result is none) == every outage in @outages { outage.work is not none }
  claim if result is some(station) { @needs_fix(station) }

  Station.all.first_where(station => @needs_fix(station))
}

// Returns false for a station that's already stopped, which has nothing to trip.
pub fn Forecast.trip(edit self, station: Station, now: Hour) -> Bool {
  claim differ_only_for(old self, self, station, now)
  claim result == (old @top_load(station, now) > 0)
  claim result or identical(self, old self)

  // It stays stopped for the rest of the shift, unless a fix is ordered.
  claim if result {
    @needs_fix(station) and every hour in now..shift_hours { @top_load(station, hour) == 0 }
  }

  if @top_load(station, now) == 0 { return false }
  @outages.push(Outage { station, from: now })
  true
}

// Returns false if the station wasn't waiting for a fix.
pub fn Forecast.mend(edit self, station: Station, fix: Fix, now: Time) -> Bool {
  claim differ_only_for(old self, self, station, now)
  claim result == old @needs_fix(station)
  claim result or identical(self, old self)

  // Ordering a fix does nothing until its wait is over.
  claim every hour in 0..min(now + fix.wait, shift_hours) {
    @top_load(station, hour) == (old self).top_load(station, hour)
  }

  for edit outage in @outages {
    if outage.station == station and outage.work is none {
      outage.work = Work { fix, ordered: now }
      return true
    }
  }

  false
}

// The forecast once a fix is ordered. A plan needs one for every stopped station, so any other is
// taken to get its spare unit, whichever fix this is.
pub fn Forecast.assuming_fix(self, station: Station, fix: Fix, now: Time) -> Forecast {
  var forecast = copy self
  for other in Station.all {
    _ = forecast.mend(other, if other == station { fix } else { :spare }, now)
  }

  forecast
}
