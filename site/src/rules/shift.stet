// One shift at the console: the line so far, what's known of the hours ahead, and the schedule.
import ./calendar { Day, Hour, Time, day_of, shift_hours }
import ./forecast { Buyer, Forecast, agree_on }
import ./logbook { Entry, Limit, Move, News, RefusedChange }
import ./orders { Rate }
import ./reserves { Reserve }
import ./route { Customer, kg_per_tonne }
import ./run { Run, ran_as_set }
import ./scenarios { Dated, Event, Scenario }
import ./schedule { Control, Schedule }
import ./shortfalls { Shortfall, gas_short }

part moves, revisions

pub type Shift {
  pub readonly scenario: Scenario,
  pub readonly seed: Int,
  pub readonly run: Run,
  pub readonly forecast: Forecast,
  pub readonly schedule: Schedule,
  pub readonly reserve: Reserve = 0,
  pub readonly log: List<Entry> = [],

  // The events that the dispatcher brought about, as against those in the script.
  pub readonly added: List<Dated> = [],
  script: List<Dated>,
}
  // However an order is revised, no more has crossed the border on a day than is agreed for it.
  claim every day: Day { @run.delivered(:border, day) <= @forecast.agreed_kg(day) }
  // Only the dispatcher makes a move.
  claim every dated in @script { dated.event is not :move(_, _) }
  // This covers a method that's added later, too.
  claim every method { keeps_the_past(old self, self) }

pub fn Shift.new(scenario: Scenario, seed: Int = 0) -> Shift {
  setup = scenario.setup(seed)
  Shift {
    scenario,
    seed,
    run: Run(scenarios.opening_line()),
    forecast: setup.forecast,
    schedule: Schedule.steady(scenarios.standing),
    script: setup.script,
  }
}

pub fn Shift.now(self) -> Time { @run.now() }

pub fn Shift.is_over(self) -> Bool { @now() == shift_hours }

pub fn Shift.is_untouched(self) -> Bool { self == Shift(@scenario, @seed) }

pub fn Shift.has_news(self) -> Bool { @log.last()?.at == @now() }

// Whether the very latest news is that the reserve has gone to 0.
pub fn Shift.has_released_reserve(self) -> Bool {
  @has_news() and @log.last()?.news is some(:reserve_changed(_, 0))
}

pub fn Shift.adopt(edit self, schedule: Schedule) {
  claim identical(self, Shift { ..old self, schedule: @schedule })
  claim every hour in @now()..shift_hours { @schedule.hours[hour] == schedule.hours[hour] }

  @schedule = @schedule.then(schedule, @now())
}

// Sets a control for those of the hours `from..until` that are still to come.
pub fn Shift.set(edit self, control: Control, value: Int, from: Time, until: Time) {
  claim identical(self, Shift { ..old self, schedule: @schedule })
  claim every hour in @now()..shift_hours {
    every other: Control {
      is_set = other == control and from <= hour < until
      @schedule.hours[hour].get(other)
        == if is_set {
          max(0, min(value, control.top))
        } else {
          (old @schedule).hours[hour].get(other)
        }
    }
  }

  var edited = copy @schedule
  for hour in from..until { edited.hours[hour].set(control, value) }
  @adopt(edited)
}

// Brings about an event now. Returns false if it had no effect.
pub fn Shift.add(edit self, event: Event) -> Bool {
  claim @run == old @run and @schedule == old @schedule
  claim result or identical(self, old self)
  claim @reserve == if event is :reserve(tonnes) and not @is_over() { tonnes } else { old @reserve }
  claim orders_follow(old self, self, event)
  claim moves_are_logged(old self, self, event, result)

  // The buyer is owed as much over the three days as before, and a move that's in reach is made
  // whole.
  claim if event is :move(day, tonnes) {
    owed_in_all(self) == owed_in_all(old self)
      and (not can_move(old self, day, tonnes) or moved_in(@log) == moved_in(old @log) + tonnes)
  }

  // Every tonne of a buyer's change is in the day's total or logged as refused, in just one entry.
  claim if event is :change(buyer, day, tonnes) and not @is_over() {
    accounted(self, buyer, day) == accounted(old self, buyer, day) + tonnes
      and change_is_logged(old self, self, event, result)
  }

  if @is_over() { return false }
  at = @now()
  has_happened = @happen(event)
  if has_happened { @added.push(Dated { at, event }) }
  has_happened
}

// Runs an hour, and then hears whatever news comes at the start of the next.
pub fn Shift.advance(edit self) {
  claim @now() == min(old @now() + 1, shift_hours) and @schedule == old @schedule
  claim old @is_over() or ran_as_set(@run, old @forecast, @schedule.hours[old @now()], old @now())

  claim moved_in(@log) == moved_in(old @log)

  // An order changes only if this hour's news revises that buyer's order for that day.
  claim every buyer: Buyer {
    every hour in 0..shift_hours {
      keeps_order(old self, self, buyer, hour)
        or @script.any(dated => dated.at == @now() and revises(dated.event, buyer, hour))
    }
  }

  // Every tonne that this hour's news asks for is in its day's total, or logged as refused.
  claim old @is_over() or every buyer: Buyer {
    every day: Day {
      accounted(self, buyer, day)
        == accounted(old self, buyer, day) + asked_at(@script, @now(), buyer, day)
    }
  }

  if @is_over() { return }
  hour = @now()
  @run.advance(@forecast, @schedule.hours[hour])
  prove @run.delivered(:border, day_of(hour)) <= @forecast.agreed_kg(day_of(hour))

  for news in logbook.news_of(@run, @forecast, hour) { @log.push(Entry { at: hour + 1, news }) }

  for done, dated in copy @script {
    invariant keeps_the_past(old self, self)
    invariant moved_in(@log) == moved_in(old @log)
    invariant every buyer: Buyer {
      every day: Day {
        accounted(self, buyer, day)
          == accounted(old self, buyer, day) + asked_at(@script[..done], @now(), buyer, day)
      }
    }

    if dated.at == @now() { _ = @happen(dated.event) }
  }
}

fn Shift.happen(edit self, event: Event) -> Bool {
  claim identical(self, Shift { ..old self, forecast: @forecast, reserve: @reserve, log: @log })
  claim @reserve == if event is :reserve(tonnes) { tonnes } else { old @reserve }
  claim result or identical(self, old self)
  claim orders_follow(old self, self, event)
  claim moves_are_logged(old self, self, event, result)
  claim change_is_logged(old self, self, event, result)
  claim event is :move(_, _) or every buyer: Buyer {
    every day: Day {
      accounted(self, buyer, day) == accounted(old self, buyer, day) + asks_for(event, buyer, day)
    }
  }

  now = @now()
  news: News = match event {
    :front(front) => {
      if front.from < now { return false }
      @forecast.weather.add(front)
      :cold(front)
    }
    :change(buyer, day, tonnes) => @revise(buyer, day, tonnes) else return false
    :move(day, tonnes) => :moved(@move(day, tonnes) else return false)
    :trip(station) => {
      if not @forecast.trip(station, now) { return false }
      :tripped(station)
    }
    :mend(station, fix) => {
      if not @forecast.mend(station, fix, now) { return false }
      :work_ordered(station, @forecast.recovery(station, now))
    }
    :reserve(tonnes) => {
      if tonnes == @reserve { return false }
      :reserve_changed(replace(edit @reserve, tonnes), tonnes)
    }
  }

  @log.push(Entry { at: now, news })
  true
}

// The rest of this file is what the claims mean by their words. It's written apart from the code.

// Whether all that has happened is still as it was: what flowed, how the controls were set, the
// weather, the orders and the outages, and so what each customer went without.
spec fn keeps_the_past(before: Shift, after: Shift) -> Bool {
  after.now() >= before.now()
    and after.run.start == before.run.start
    and after.run.readings[..before.now()] == before.run.readings
    and every hour in 0..before.now() {
      after.schedule.hours[hour] == before.schedule.hours[hour]
        and agree_on(before.forecast, after.forecast, hour)
        and every customer: Customer {
          gas_short(after.run, after.forecast, customer, hour)
            == gas_short(before.run, before.forecast, customer, hour)
        }
    }
}

// Whether the orders have changed just as an event calls for.
spec fn orders_follow(before: Shift, after: Shift, event: Event) -> Bool {
  match event {
    :change(buyer, day, tonnes) => keeps_other_orders(before, after, buyer, day)
      and is_nearest(before, after, buyer, day, tonnes)
    :move(day, tonnes) => moves_its_most(before, after, day, tonnes)
    else => after.forecast.border == before.forecast.border
      and after.forecast.power == before.forecast.power
  }
}

// Whether a move is one piece of news, and nothing else counts as one.
spec fn moves_are_logged(before: Shift, after: Shift, event: Event, has_happened: Bool) -> Bool {
  if event is :move(day, _) {
    not has_happened or tells_of_move(before, after, day)
  } else {
    moved_in(after.log) == moved_in(before.log)
  }
}

// Whether a buyer's change that asks for anything makes one entry, with the true figures.
spec fn change_is_logged(before: Shift, after: Shift, event: Event, has_happened: Bool) -> Bool {
  :change(buyer, day, tonnes) = event else return true
  tonnes == 0 or (has_happened and tells_of_change(before, after, buyer, day, tonnes))
}

spec fn keeps_order(before: Shift, after: Shift, buyer: Buyer, hour: Hour) -> Bool {
  match buyer {
    :border => after.forecast.border.hourly[hour] == before.forecast.border.hourly[hour]
    :power => after.forecast.power.hourly[hour] == before.forecast.power.hourly[hour]
  }
}

spec fn revises(event: Event, buyer: Buyer, hour: Hour) -> Bool {
  event is :change(who, day, _) and who == buyer and day.start <= hour < day.start + 24
}

// The tonnes that an event asks to have added to a buyer's order for a day.
spec fn asks_for(event: Event, buyer: Buyer, day: Day) -> Int {
  if event is :change(who, when, tonnes) and who == buyer and when == day { tonnes } else { 0 }
}

spec fn asked_at(script: [Dated], time: Time, buyer: Buyer, day: Day) -> Int {
  script.sum(dated => if dated.at == time { asks_for(dated.event, buyer, day) } else { 0 })
}
