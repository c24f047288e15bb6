// What the console offers beside a cut: to send that gas across the border on the next day.
import ./calendar { Day }
import ./orders
import ./shift { Shift }
import ./shortfalls { Shortfall }

// No day's total can be more than its meter passes.
pub const top_total = calendar.hours_per_day * orders.top_rate

// The tonnes that can be sent on the next day, or else why none can. A day is `spent` once its
// total is down to what has crossed, or to what was ordered for the hours gone.
pub type Offer = send(tonnes: Int, next: Day) | full(next: Day) | spent

// It's none for a cut to anyone but the border, and for one on the last day.
pub fn offer(shift: Shift, cut: Shortfall) -> Offer? {
  if cut.customer != :border { return none }
  next = try cut.day.next()
  tonnes = min(cut.tonnes(), shift.movable(cut.day))
  if tonnes > 0 { return :send(tonnes, next) }
  if shift.forecast.border.total(next) == top_total { :full(next) } else { :spent }
}
