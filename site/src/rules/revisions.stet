// A buyer's change to a day's order.
part of shift

// The lowest and the highest total that a day's order could now be revised to.
pub fn Shift.order_limits(self, buyer: Buyer, day: Day) -> (Int, Int) {
  claim if @now() < day.end() {
    every total: Int {
      (result.0 <= total <= result.1) == is_in_reach(self, buyer, day, total)
    }
  }

  orders = @forecast.orders_of(buyer)
  (orders.least(day, @now(), @tonnes_had(buyer, day)), orders.most(day, @now()))
}

fn Shift.tonnes_had(self, buyer: Buyer, day: Day) -> Int {
  claim (result - 1) * 1000 < gas_had(self, buyer, day) <= result * 1000

  @run.delivered(buyer.customer, day).ceil_div(kg_per_tonne)
}

// A buyer who asks for more of a change than the remaining hours allow gets as much as they do, and
// the rest is refused.
fn Shift.revise(edit self, buyer: Buyer, day: Day, change: Int) -> News? {
  claim identical(self, Shift {
    ..old self,
    forecast: Forecast { ..old @forecast, border: @forecast.border, power: @forecast.power },
  })

  claim keeps_other_orders(old self, self, buyer, day)
  claim is_nearest(old self, self, buyer, day, change)
  claim every other: Day {
    other == day or ordered(self, buyer, other) == ordered(old self, buyer, other)
  }

  // A total that's in reach is given exactly.
  spec asked = ordered(old self, buyer, day).sum() + change
  claim if is_in_reach(old self, buyer, day, asked) { ordered(self, buyer, day).sum() == asked }

  // There's news just when something is asked for or the total changes, with the true figures.
  spec before = ordered(old self, buyer, day).sum()
  claim (result is none) == (change == 0 and ordered(self, buyer, day).sum() == before)
  claim if result is some(news) { is_true_of_change(news, old self, self, buyer, day, change) }
  claim if ordered(self, buyer, day).sum() == before { identical(self, old self) }

  // Gas that has really been delivered can't be ordered back.
  claim identical(self, old self)
    or ordered(self, buyer, day).sum() * 1000 >= gas_had(self, buyer, day)

  (least, most) = @order_limits(buyer, day)
  (now, had) = (@now(), @tonnes_had(buyer, day))

  // The limits, in the words that a refusal's reason is given in.
  spec gone = min(max(now - day.start, 0), 24)
  spec elapsed = ordered(self, buyer, day)[..gone].sum()
  prove least == max(elapsed, had) and most == elapsed + (24 - gone) * 600

  edit orders = @forecast.orders_of(buyer)
  was = orders.total(day)
  is_open = now < day.end()
  total = if is_open { max(least, min(was.saturating_add(change), most)) } else { was }
  if total == was and change == 0 { return none }
  if total != was {
    orders.revise(day, now, total, had) catch _ { panic("a total within its limits is taken") }
  }

  refused = change - (total - was)
  if refused == 0 { return :revised(buyer, day, was, total) }
  limit = limit_of(is_open, refused > 0, total == 0, total == had)
  :refused(RefusedChange { buyer, day, asked: change, refused, limit, was, total })
}

table limit_of(is_open: Bool, is_rise: Bool, is_zero: Bool, is_all_had: Bool) -> Limit {
  false | _    | _    | _    => :day_over
  _     | true | _    | _    => :meter
  _     | _    | true | _    => :zero
  _     | _    | _    | true => :delivered
  _     | _    | _    | _    => :hours_gone
}

// The rest of this file is what the claims mean by their words. It's written apart from the code.

// The kilograms that a buyer has really had on a day, straight from the readings.
spec fn gas_had(shift: Shift, buyer: Buyer, day: Day) -> Int {
  hours = shift.run.readings[min(day.start, shift.now())..min(day.start + 24, shift.now())]
  match buyer {
    :border => hours.sum(reading => Int(reading.flows.delivered.border))
    :power => hours.sum(reading => Int(reading.flows.delivered.power))
  }
}

// The tonnes that a buyer has ordered for each hour of a day.
spec fn ordered(shift: Shift, buyer: Buyer, day: Day) -> [Rate] {
  match buyer {
    :border => shift.forecast.border.hourly[day.start..day.start + 24]
    :power => shift.forecast.power.hourly[day.start..day.start + 24]
  }
}

// Whether the hours that remain of a day could bring a buyer's order to this total.
spec fn is_in_reach(shift: Shift, buyer: Buyer, day: Day, total: Int) -> Bool {
  gone = min(max(shift.now() - day.start, 0), 24)
  rest = total - ordered(shift, buyer, day)[..gone].sum()
  gone < 24 and 0 <= rest <= (24 - gone) * 600 and total * 1000 >= gas_had(shift, buyer, day)
}

// Whether no order differs, apart from this buyer's in the hours that remain of this day.
spec fn keeps_other_orders(before: Shift, after: Shift, buyer: Buyer, day: Day) -> Bool {
  (was, now) = (before.forecast, after.forecast)
  every hour in 0..shift_hours {
    remains = hour >= before.now() and day.start <= hour < day.start + 24
    (now.border.hourly[hour] == was.border.hourly[hour] or (remains and buyer == :border))
      and (now.power.hourly[hour] == was.power.hourly[hour] or (remains and buyer == :power))
  }
}

// Whether no total that was in reach is nearer to what the buyer asked for than the one it got.
spec fn is_nearest(before: Shift, after: Shift, buyer: Buyer, day: Day, change: Int) -> Bool {
  asked = ordered(before, buyer, day).sum() + change
  got = ordered(after, buyer, day).sum()
  every total: Int {
    if is_in_reach(before, buyer, day, total) {
      is_in_reach(before, buyer, day, got) and (got - asked).abs() <= (total - asked).abs()
    }
  }
}

// A day's order, together with all that the log says was refused of it.
spec fn accounted(shift: Shift, buyer: Buyer, day: Day) -> Int {
  ordered(shift, buyer, day).sum() + shift.log.sum(entry => {
    if entry.news is :refused(it) and it.buyer == buyer and it.day == day { it.refused } else { 0 }
  })
}

// Whether news gives the true figures of a buyer's change, and a true reason for any refusal.
spec fn is_true_of_change(
  news: News,
  before: Shift,
  after: Shift,
  buyer: Buyer,
  day: Day,
  asked: Int,
) -> Bool {
  (was, total) = (ordered(before, buyer, day).sum(), ordered(after, buyer, day).sum())
  if total == was + asked { return news == :revised(buyer, day, was, total) }
  :refused(it) = news else return false
  gone = min(max(before.now() - day.start, 0), 24)
  elapsed = ordered(before, buyer, day)[..gone].sum()
  (it.buyer, it.day, it.asked, it.was, it.total) == (buyer, day, asked, was, total)
    and it.refused == was + asked - total
    and match it.limit {
      :day_over => gone == 24
      :meter => it.refused > 0 and total == elapsed + (24 - gone) * 600
      :zero => it.refused < 0 and total == 0
      :delivered => it.refused < 0 and (total - 1) * 1000 < gas_had(before, buyer, day)
      :hours_gone => it.refused < 0 and total == elapsed
    }
}

spec fn tells_of_change(before: Shift, after: Shift, buyer: Buyer, day: Day, asked: Int) -> Bool {
  entry = after.log.last() else return false
  after.log == before.log + [entry]
    and entry.at == before.now()
    and is_true_of_change(entry.news, before, after, buyer, day, asked)
}
