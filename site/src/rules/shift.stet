// One shift at the console: the line so far, what's known of the hours ahead, and the schedule.
import ./calendar { Day, Hour, Time, day_of, shift_hours }
import ./forecast { Buyer, Forecast, agree_on }
import ./logbook { Entry, Limit, Move, News, RefusedChange }
import ./orders { Rate }
import ./reserves { Reserve }
import ./route { Customer, kg_per_tonne }
import ./run { Run, ran_as_set }
import ./scenarios { Dated, Event, Scenario }
import ./schedule { Control, Schedule }
import ./shortfalls { gas_short }

pub type Shift {
  pub readonly scenario: Scenario,
  pub readonly seed: Int,
  pub readonly run: Run,
  pub readonly forecast: Forecast,
  pub readonly schedule: Schedule,
  pub readonly reserve: Reserve = 0,
  pub readonly log: List<Entry> = [],

  // The events that the dispatcher brought about, as against those in the script.
  pub readonly added: List<Dated> = [],
  script: List<Dated>,
}
  // However an order is revised, no more has crossed the border on a day than is agreed for it.
  claim every day: Day { @run.delivered(:border, day) <= @forecast.agreed_kg(day) }
  // Only the dispatcher makes a move.
  claim every dated in @script { dated.event is not :move(_, _) }
  // This covers a method that's added later, too.
  claim every method { keeps_the_past(old self, self) }

pub fn Shift.new(scenario: Scenario, seed: Int = 0) -> Shift {
  setup = scenario.setup(seed)
  Shift {
    scenario,
    seed,
    run: Run(scenarios.opening_line()),
    forecast: setup.forecast,
    schedule: Schedule.steady(scenarios.standing),
    script: setup.script,
  }
}

pub fn Shift.now(self) -> Time { @run.now() }

pub fn Shift.is_over(self) -> Bool { @now() == shift_hours }

pub fn Shift.is_untouched(self) -> Bool { self == Shift(@scenario, @seed) }

pub fn Shift.has_news(self) -> Bool { @log.last()?.at == @now() }

// Whether the very latest news is that the reserve has gone to 0.
pub fn Shift.has_released_reserve(self) -> Bool {
  @has_news() and @log.last()?.news is some(:reserve_changed(_, 0))
}

// Whether all that has happened is still as it was: what flowed, how the controls were set, the
// weather, the orders and the outages, and so what each customer went without.
spec fn keeps_the_past(before: Shift, after: Shift) -> Bool {
  after.now() >= before.now()
    and after.run.start == before.run.start
    and after.run.readings[..before.now()] == before.run.readings
    and every hour in 0..before.now() {
      after.schedule.hours[hour] == before.schedule.hours[hour]
        and agree_on(before.forecast, after.forecast, hour)
        and every customer: Customer {
          gas_short(after.run, after.forecast, customer, hour)
            == gas_short(before.run, before.forecast, customer, hour)
        }
    }
}

pub fn Shift.adopt(edit self, schedule: Schedule) {
  claim identical(self, Shift { ..old self, schedule: @schedule })
  claim every hour in @now()..shift_hours { @schedule.hours[hour] == schedule.hours[hour] }

  @schedule = @schedule.then(schedule, @now())
}

// Sets a control for those of the hours `from..until` that are still to come.
pub fn Shift.set(edit self, control: Control, value: Int, from: Time, until: Time) {
  claim identical(self, Shift { ..old self, schedule: @schedule })
  claim every hour in @now()..shift_hours {
    every other: Control {
      is_set = other == control and from <= hour < until
      @schedule.hours[hour].get(other)
        == if is_set {
          max(0, min(value, control.top))
        } else {
          (old @schedule).hours[hour].get(other)
        }
    }
  }

  var edited = copy @schedule
  for hour in from..until { edited.hours[hour].set(control, value) }
  @adopt(edited)
}

// Brings about an event now. Returns false if it had no effect.
pub fn Shift.add(edit self, event: Event) -> Bool {
  claim @run == old @run and @schedule == old @schedule
  claim result or identical(self, old self)
  claim @reserve == if event is :reserve(tonnes) and not @is_over() { tonnes } else { old @reserve }
  claim if event is :change(buyer, day, tonnes) {
    keeps_other_orders(old self, self, buyer, day)
      and is_nearest(old self, self, buyer, day, tonnes)
  } else if event is :move(day, tonnes) {
    moves_its_most(old self, self, day, tonnes)
  } else {
    @forecast.border == old @forecast.border and @forecast.power == old @forecast.power
  }

  // A move is one piece of news, and nothing else counts as one.
  claim if event is :move(day, _) {
    not result or tells_of_move(old self, self, day)
  } else {
    moved_in(@log) == moved_in(old @log)
  }

  // The buyer is owed as much over the three days as before, and a move that's in reach is made
  // whole.
  claim if event is :move(day, tonnes) {
    owed_in_all(self) == owed_in_all(old self)
      and (not can_move(old self, day, tonnes) or moved_in(@log) == moved_in(old @log) + tonnes)
  }

  // Every tonne of a buyer's change is in the day's total or logged as refused, in just one entry.
  claim if event is :change(buyer, day, tonnes) and not @is_over() {
    accounted(self, buyer, day) == accounted(old self, buyer, day) + tonnes
      and (tonnes == 0 or (result and tells_of_change(old self, self, buyer, day, tonnes)))
  }

  if @is_over() { return false }
  at = @now()
  has_happened = @happen(event)
  if has_happened { @added.push(Dated { at, event }) }
  has_happened
}

spec fn keeps_order(before: Shift, after: Shift, buyer: Buyer, hour: Hour) -> Bool {
  match buyer {
    :border => after.forecast.border.hourly[hour] == before.forecast.border.hourly[hour]
    :power => after.forecast.power.hourly[hour] == before.forecast.power.hourly[hour]
  }
}

spec fn revises(event: Event, buyer: Buyer, hour: Hour) -> Bool {
  event is :change(who, day, _) and who == buyer and day.start <= hour < day.start + 24
}

// The tonnes that an event asks to have added to a buyer's order for a day.
spec fn asks_for(event: Event, buyer: Buyer, day: Day) -> Int {
  if event is :change(who, when, tonnes) and who == buyer and when == day { tonnes } else { 0 }
}

spec fn asked_at(script: [Dated], time: Time, buyer: Buyer, day: Day) -> Int {
  script.sum(dated => if dated.at == time { asks_for(dated.event, buyer, day) } else { 0 })
}

// A day's order, together with all that the log says was refused of it.
spec fn accounted(shift: Shift, buyer: Buyer, day: Day) -> Int {
  ordered(shift, buyer, day).sum() + shift.log.sum(entry => {
    if entry.news is :refused(it) and it.buyer == buyer and it.day == day { it.refused } else { 0 }
  })
}

// Whether news gives the true figures of a buyer's change, and a true reason for any refusal.
spec fn is_true_of_change(
  news: News,
  before: Shift,
  after: Shift,
  buyer: Buyer,
  day: Day,
  asked: Int,
) -> Bool {
  (was, total) = (ordered(before, buyer, day).sum(), ordered(after, buyer, day).sum())
  if total == was + asked { return news == :revised(buyer, day, was, total) }
  :refused(it) = news else return false
  gone = min(max(before.now() - day.start, 0), 24)
  elapsed = ordered(before, buyer, day)[..gone].sum()
  (it.buyer, it.day, it.asked, it.was, it.total) == (buyer, day, asked, was, total)
    and it.refused == was + asked - total
    and match it.limit {
      :day_over => gone == 24
      :meter => it.refused > 0 and total == elapsed + (24 - gone) * 600
      :zero => it.refused < 0 and total == 0
      :delivered => it.refused < 0 and (total - 1) * 1000 < gas_had(before, buyer, day)
      :hours_gone => it.refused < 0 and total == elapsed
    }
}

spec fn tells_of_change(before: Shift, after: Shift, buyer: Buyer, day: Day, asked: Int) -> Bool {
  entry = after.log.last() else return false
  after.log == before.log + [entry]
    and entry.at == before.now()
    and is_true_of_change(entry.news, before, after, buyer, day, asked)
}

// Runs an hour, and then hears whatever news comes at the start of the next.
pub fn Shift.advance(edit self) {
  claim @now() == min(old @now() + 1, shift_hours) and @schedule == old @schedule
  claim old @is_over() or ran_as_set(@run, old @forecast, @schedule.hours[old @now()], old @now())

  claim moved_in(@log) == moved_in(old @log)

  // An order changes only if this hour's news revises that buyer's order for that day.
  claim every buyer: Buyer {
    every hour in 0..shift_hours {
      keeps_order(old self, self, buyer, hour)
        or @script.any(dated => dated.at == @now() and revises(dated.event, buyer, hour))
    }
  }

  // Every tonne that this hour's news asks for is in its day's total, or logged as refused.
  claim old @is_over() or every buyer: Buyer {
    every day: Day {
      accounted(self, buyer, day)
        == accounted(old self, buyer, day) + asked_at(@script, @now(), buyer, day)
    }
  }

  if @is_over() { return }
  hour = @now()
  @run.advance(@forecast, @schedule.hours[hour])
  for news in logbook.news_of(@run, @forecast, hour) { @log.push(Entry { at: hour + 1, news }) }

  for done, dated in copy @script {
    invariant moved_in(@log) == moved_in(old @log)
    invariant every buyer: Buyer {
      every day: Day {
        accounted(self, buyer, day)
          == accounted(old self, buyer, day) + asked_at(@script[..done], @now(), buyer, day)
      }
    }

    if dated.at == @now() { _ = @happen(dated.event) }
  }
}

fn Shift.happen(edit self, event: Event) -> Bool {
  claim identical(self, Shift { ..old self, forecast: @forecast, reserve: @reserve, log: @log })
  claim @reserve == if event is :reserve(tonnes) { tonnes } else { old @reserve }
  claim result or identical(self, old self)
  claim if event is :change(buyer, day, tonnes) {
    keeps_other_orders(old self, self, buyer, day)
      and is_nearest(old self, self, buyer, day, tonnes)
  } else if event is :move(day, tonnes) {
    moves_its_most(old self, self, day, tonnes)
  } else {
    @forecast.border == old @forecast.border and @forecast.power == old @forecast.power
  }

  claim if event is :move(day, _) {
    not result or tells_of_move(old self, self, day)
  } else {
    moved_in(@log) == moved_in(old @log)
  }

  claim if event is :change(buyer, day, tonnes) and tonnes != 0 {
    result and tells_of_change(old self, self, buyer, day, tonnes)
  }

  claim event is :move(_, _) or every buyer: Buyer {
    every day: Day {
      accounted(self, buyer, day) == accounted(old self, buyer, day) + asks_for(event, buyer, day)
    }
  }

  now = @now()
  news: News = match event {
    :front(front) => {
      if front.from < now { return false }
      @forecast.weather.add(front)
      :cold(front)
    }
    :change(buyer, day, tonnes) => @revise(buyer, day, tonnes) else return false
    :move(day, tonnes) => :moved(@move(day, tonnes) else return false)
    :trip(station) => {
      if not @forecast.trip(station, now) { return false }
      :tripped(station)
    }
    :mend(station, fix) => {
      if not @forecast.mend(station, fix, now) { return false }
      :work_ordered(station, @forecast.recovery(station, now))
    }
    :reserve(tonnes) => {
      if tonnes == @reserve { return false }
      :reserve_changed(replace(edit @reserve, tonnes), tonnes)
    }
  }

  @log.push(Entry { at: now, news })
  true
}

// The kilograms that a buyer has really had on a day, straight from the readings.
spec fn gas_had(shift: Shift, buyer: Buyer, day: Day) -> Int {
  hours = shift.run.readings[min(day.start, shift.now())..min(day.start + 24, shift.now())]
  match buyer {
    :border => hours.sum(reading => Int(reading.flows.delivered.border))
    :power => hours.sum(reading => Int(reading.flows.delivered.power))
  }
}

// The tonnes that a buyer has ordered for each hour of a day.
spec fn ordered(shift: Shift, buyer: Buyer, day: Day) -> [Rate] {
  match buyer {
    :border => shift.forecast.border.hourly[day.start..day.start + 24]
    :power => shift.forecast.power.hourly[day.start..day.start + 24]
  }
}

// Whether the hours that remain of a day could bring a buyer's order to this total.
pub spec fn is_in_reach(shift: Shift, buyer: Buyer, day: Day, total: Int) -> Bool {
  gone = min(max(shift.now() - day.start, 0), 24)
  rest = total - ordered(shift, buyer, day)[..gone].sum()
  gone < 24 and 0 <= rest <= (24 - gone) * 600 and total * 1000 >= gas_had(shift, buyer, day)
}

// The lowest and the highest total that a day's order could now be revised to.
pub fn Shift.order_limits(self, buyer: Buyer, day: Day) -> (Int, Int) {
  claim if @now() < day.end() {
    every total: Int {
      (result.0 <= total <= result.1) == is_in_reach(self, buyer, day, total)
    }
  }

  orders = @forecast.orders_of(buyer)
  (orders.least(day, @now(), @tonnes_had(buyer, day)), orders.most(day, @now()))
}

fn Shift.tonnes_had(self, buyer: Buyer, day: Day) -> Int {
  claim (result - 1) * 1000 < gas_had(self, buyer, day) <= result * 1000

  @run.delivered(buyer.customer, day).ceil_div(kg_per_tonne)
}

// Whether no order differs, apart from this buyer's in the hours that remain of this day.
spec fn keeps_other_orders(before: Shift, after: Shift, buyer: Buyer, day: Day) -> Bool {
  (was, now) = (before.forecast, after.forecast)
  every hour in 0..shift_hours {
    remains = hour >= before.now() and day.start <= hour < day.start + 24
    (now.border.hourly[hour] == was.border.hourly[hour] or (remains and buyer == :border))
      and (now.power.hourly[hour] == was.power.hourly[hour] or (remains and buyer == :power))
  }
}

// Whether no total that was in reach is nearer to what the buyer asked for than the one it got.
spec fn is_nearest(before: Shift, after: Shift, buyer: Buyer, day: Day, change: Int) -> Bool {
  asked = ordered(before, buyer, day).sum() + change
  got = ordered(after, buyer, day).sum()
  every total: Int {
    if is_in_reach(before, buyer, day, total) {
      is_in_reach(before, buyer, day, got) and (got - asked).abs() <= (total - asked).abs()
    }
  }
}

// A buyer who asks for more of a change than the remaining hours allow gets as much as they do, and
// the rest is refused.
fn Shift.revise(edit self, buyer: Buyer, day: Day, change: Int) -> News? {
  claim identical(self, Shift {
    ..old self,
    forecast: Forecast { ..old @forecast, border: @forecast.border, power: @forecast.power },
  })

  claim keeps_other_orders(old self, self, buyer, day)
  claim is_nearest(old self, self, buyer, day, change)
  claim every other: Day {
    other == day or ordered(self, buyer, other) == ordered(old self, buyer, other)
  }

  // A total that's in reach is given exactly.
  spec asked = ordered(old self, buyer, day).sum() + change
  claim if is_in_reach(old self, buyer, day, asked) { ordered(self, buyer, day).sum() == asked }

  // There's news just when something is asked for or the total changes, with the true figures.
  spec before = ordered(old self, buyer, day).sum()
  claim (result is none) == (change == 0 and ordered(self, buyer, day).sum() == before)
  claim if result is some(news) { is_true_of_change(news, old self, self, buyer, day, change) }
  claim if ordered(self, buyer, day).sum() == before { identical(self, old self) }

  // Gas that has really been delivered can't be ordered back.
  claim identical(self, old self)
    or ordered(self, buyer, day).sum() * 1000 >= gas_had(self, buyer, day)

  (least, most) = @order_limits(buyer, day)
  (now, had) = (@now(), @tonnes_had(buyer, day))
  edit orders = @forecast.orders_of(buyer)
  was = orders.total(day)
  is_open = now < day.end()
  total = if is_open { max(least, min(was.saturating_add(change), most)) } else { was }
  if total == was and change == 0 { return none }
  if total != was {
    orders.revise(day, now, total, had) catch _ { panic("a total within its limits is taken") }
  }

  refused = change - (total - was)
  if refused == 0 { return :revised(buyer, day, was, total) }
  limit = limit_of(is_open, refused > 0, total == 0, total == had)
  :refused(RefusedChange { buyer, day, asked: change, refused, limit, was, total })
}

table limit_of(is_open: Bool, is_rise: Bool, is_zero: Bool, is_all_had: Bool) -> Limit {
  false | _    | _    | _    => :day_over
  _     | true | _    | _    => :meter
  _     | _    | true | _    => :zero
  _     | _    | _    | true => :delivered
  _     | _    | _    | _    => :hours_gone
}

pub spec fn border_total(shift: Shift, day: Day) -> Int { ordered(shift, :border, day).sum() }

spec fn owed_in_all(shift: Shift) -> Int {
  border_total(shift, :monday) + border_total(shift, :tuesday) + border_total(shift, :wednesday)
}

spec fn moved_in(log: [Entry]) -> Int {
  log.sum(entry => if entry.news is :moved(move) { move.tonnes } else { 0 })
}

// Whether the hours that remain could bear so many tonnes going from a day's total to the next's.
pub spec fn can_move(shift: Shift, day: Day, tonnes: Int) -> Bool {
  next = day.next() else return false
  tonnes > 0
    and is_in_reach(shift, :border, day, border_total(shift, day) - tonnes)
    and border_total(shift, next) + tonnes <= 14_400
}

// Whether just so many tonnes have left a day's border total and joined the next's, and every other
// order is as it was.
spec fn has_moved(before: Shift, after: Shift, day: Day, tonnes: Int) -> Bool {
  after.forecast.power == before.forecast.power and every other: Day {
    if other == day {
      border_total(after, other) == border_total(before, other) - tonnes
    } else if other.start == day.start + 24 {
      border_total(after, other) == border_total(before, other) + tonnes
    } else {
      ordered(after, :border, other) == ordered(before, :border, other)
    }
  }
}

// Whether a shift has moved, and counted as moved, the most that it could of what was asked.
spec fn moves_its_most(before: Shift, after: Shift, day: Day, asked: Int) -> Bool {
  moved = moved_in(after.log) - moved_in(before.log)
  has_moved(before, after, day, moved)
    and (moved == 0 or (moved <= asked and can_move(before, day, moved)))
    and every more: Int { not (moved < more <= asked and can_move(before, day, more)) }
}

// Whether a move gives the tonnes that really left a day, and both days' true totals.
spec fn is_true_of(move: Move, before: Shift, after: Shift, day: Day) -> Bool {
  move.from == day
    and move.to.start == day.start + 24
    and move.tonnes == border_total(before, day) - border_total(after, day)
    and move.from_total == border_total(after, day)
    and move.to_total == border_total(after, move.to)
}

spec fn tells_of_move(before: Shift, after: Shift, day: Day) -> Bool {
  entry = after.log.last() else return false
  after.log == before.log + [entry]
    and entry.at == before.now()
    and entry.news is :moved(move)
    and is_true_of(move, before, after, day)
}

// The most tonnes that could now go from a day's border total to the next day's.
pub fn Shift.movable(self, day: Day) -> Int {
  claim every tonnes: Int { can_move(self, day, tonnes) == (0 < tonnes <= result) }

  next = day.next() else return 0
  if @now() >= day.end() { return 0 }
  (least, _) = @order_limits(:border, day)
  (_, most) = @order_limits(:border, next)
  min(@forecast.border.total(day) - least, most - @forecast.border.total(next))
}

// A shift that can't move all that's asked moves as much as it can. That happens in the report's
// other shifts, which may have sent the gas already.
fn Shift.move(edit self, day: Day, asked: Int) -> Move? {
  spec most = min(asked, old @movable(day))
  claim identical(self, Shift {
    ..old self,
    forecast: Forecast { ..old @forecast, border: @forecast.border },
  })

  claim if result is some(move) {
    move.tonnes == most > 0
      and has_moved(old self, self, day, most)
      and is_true_of(move, old self, self, day)
  } else {
    most <= 0 and identical(self, old self)
  }

  next = try day.next()
  tonnes = min(asked, @movable(day))
  if tonnes <= 0 { return none }
  _ = @revise(:border, day, -tonnes)
  _ = @revise(:border, next, tonnes)
  if not @forecast.border.moved_from.has(day) { @forecast.border.moved_from.push(day) }
  Move {
    tonnes,
    from: day,
    to: next,
    from_total: @forecast.border.total(day),
    to_total: @forecast.border.total(next),
  }
}

// All the tonnes that have been moved to a next day. Gas that's moved twice counts twice.
pub fn Shift.tonnes_moved(self) -> Int {
  claim result == moved_in(@log)

  @log.sum(entry => if entry.news is :moved(move) { move.tonnes } else { 0 })
}
