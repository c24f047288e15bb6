// What a customer has ordered for each hour, in tonnes. A day's order is the sum of its hours.
import ./calendar { Day, Time, shift_hours }

// No meter passes more tonnes than this in an hour.
pub const top_rate = 600

// No day's total can be more than its meter passes.
pub const top_total = calendar.hours_per_day * top_rate

pub type Rate = Int where 0 <= it <= top_rate

// `moved_from` has the days that have had some of their total moved to the next. Only `move` adds
// one.
pub type Orders { pub readonly hourly: [Rate; shift_hours], moved_from: List<Day> = [] }

pub fn Orders.flat(rate: Rate) -> Orders { Orders { hourly: [rate; shift_hours] } }

pub fn Orders.total(self, day: Day) -> Int { @hourly[day.start..day.end()].sum() }

// The part of a day's order that belongs to hours that have gone.
pub fn Orders.elapsed(self, day: Day, now: Time) -> Int {
  @hourly[day.start..first_open(day, now)].sum()
}

// The days that have had some of their total moved, and still have hours to run.
pub fn Orders.days_moved_from(self, now: Time) -> List<Day> {
  @moved_from.filter(day => now < day.end())
}

pub fn hours_left(day: Day, now: Time) -> Int { day.end() - first_open(day, now) }

fn first_open(day: Day, now: Time) -> Time { now.clamp(day.start, day.end()) }

// The lowest total that a day can be revised to, when `delivered` tonnes of it have already gone.
pub fn Orders.least(self, day: Day, now: Time, delivered: Int) -> Int {
  max(@elapsed(day, now), delivered)
}

pub fn Orders.most(self, day: Day, now: Time) -> Int {
  @elapsed(day, now) + hours_left(day, now) * top_rate
}

pub type Refusal = day_over | below(least: Int) | above(most: Int)

// Gives a day a new total. The whole change is spread evenly over the day's remaining hours.
pub fn Orders.revise(edit self, day: Day, now: Time, total: Int, delivered: Int) {
  claim every hour in 0..shift_hours {
    if hour < now or not (day.start <= hour < day.end()) { @hourly[hour] == old @hourly[hour] }
  }

  claim if fails { identical(self, old self) } else { @total(day) == total }
  claim @moved_from == old @moved_from
  claim succeeds
    == (now < day.end() and old @least(day, now, delivered) <= total <= old @most(day, now))

  // Gas that has been delivered can't be ordered back.
  claim if succeeds { @total(day) >= delivered }

  // Each remaining hour has an even share of what's left, rounded down or up.
  claim if succeeds {
    start = max(now, day.start)
    even = (total - (old @hourly)[day.start..start].sum()) / (day.end() - start)
    every hour in start..day.end() { even <= @hourly[hour] <= even + 1 }
  }

  if now >= day.end() { fail Refusal.day_over }
  (least, most) = (@least(day, now, delivered), @most(day, now))
  if total < least { fail Refusal.below(least) }
  if total > most { fail Refusal.above(most) }

  var left = total - @elapsed(day, now)
  spec even = left / (day.end() - first_open(day, now))
  for hour in first_open(day, now)..day.end() {
    // What's left always fits the meter in the hours that are left.
    invariant 0 <= left <= (day.end() - hour) * top_rate
    invariant @hourly[day.start..hour].sum() + left == total
    invariant even * (day.end() - hour) <= left <= (even + 1) * (day.end() - hour)
    invariant every done in first_open(day, now)..hour { even <= @hourly[done] <= even + 1 }

    share = left / (day.end() - hour)
    @hourly[hour] = share
    left -= share
  }
}

// Takes tonnes off a day's total, of which `delivered` have already gone, and adds them to the
// `next` day's.
pub fn Orders.move(edit self, day: Day, next: Day, now: Time, tonnes: Int, delivered: Int) {
  require now < day.end() and next.start == day.end()
  require 0 < tonnes <= @total(day) - @least(day, now, delivered)
  require @total(next) + tonnes <= top_total
  claim @total(day) == old @total(day) - tonnes and @total(next) == old @total(next) + tonnes
  claim every hour in 0..shift_hours {
    if hour < now or not (day.start <= hour < next.end()) { @hourly[hour] == old @hourly[hour] }
  }

  claim every other: Day {
    @moved_from.has(other) == (other == day or (old @moved_from).has(other))
  }

  @revise(day, now, @total(day) - tonnes, delivered) catch _ { panic("the day can spare them") }
  @revise(next, now, @total(next) + tonnes, 0) catch _ { panic("the next day has room for them") }
  if not @moved_from.has(day) { @moved_from.push(day) }
}
