// What the console offers beside a cut: to send that gas across the border on the next day.
import ./calendar { Day }
import ./orders
import ./shift { Shift, border_total, can_move, is_in_reach }
import ./shortfalls { Shortfall }

// No day's total can be more than its meter passes.
pub const top_total = calendar.hours_per_day * orders.top_rate

// The tonnes that can be sent on the next day, or else why none can. A day is `spent` once its
// total is down to what has crossed, or to what was ordered for the hours gone.
pub type Offer = send(tonnes: Int, next: Day) | full(next: Day) | spent

// It's none for a cut to anyone but the border, and for one on the last day.
pub fn offer(shift: Shift, cut: Shortfall) -> Offer? {
  require cut.kg > 0
  claim (result is none) == (cut.customer != :border or cut.day == :wednesday)

  // It's as much of the listed cut as can be moved.
  claim if result is some(:send(tonnes, next)) {
    next.start == cut.day.start + 24
      and tonnes <= cut.tonnes()
      and can_move(shift, cut.day, tonnes)
      and every more in tonnes + 1..=cut.tonnes() { not can_move(shift, cut.day, more) }
  } else {
    result is none or every tonnes: Int { not can_move(shift, cut.day, tonnes) }
  }

  // The reason that's given is true.
  claim if result is some(:full(next)) {
    next.start == cut.day.start + 24 and border_total(shift, next) == 14_400
  }

  claim if result == some(:spent) {
    not is_in_reach(shift, :border, cut.day, border_total(shift, cut.day) - 1)
  }

  if cut.customer != :border { return none }
  next = try cut.day.next()
  tonnes = min(cut.tonnes(), shift.movable(cut.day))
  if tonnes > 0 { return :send(tonnes, next) }
  if shift.forecast.border.total(next) == top_total { :full(next) } else { :spent }
}
