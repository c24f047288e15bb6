// Gas that's moved from one day's border total to the next day's.
part of shift

// The most tonnes that could now go from a day's border total to the next day's.
pub fn Shift.movable(self, day: Day) -> Int {
  claim every tonnes: Int { can_move(self, day, tonnes) == (0 < tonnes <= result) }

  next = day.next() else return 0
  if @now() >= day.end() { return 0 }
  (least, _) = @order_limits(:border, day)
  (_, most) = @order_limits(:border, next)
  min(@forecast.border.total(day) - least, most - @forecast.border.total(next))
}

// The tonnes that can be sent on the next day, or else why none can. A day is `spent` once its
// total is down to what has crossed, or to what was ordered for the hours gone.
pub type Offer = send(tonnes: Int, next: Day) | full(next: Day) | spent

// What the console offers beside a cut. It's none for a cut to anyone but the border, and for one
// on the last day.
pub fn Shift.offer_for(self, cut: Shortfall) -> Offer? {
  require cut.kg > 0
  claim (result is none) == (cut.customer != :border or cut.day == :wednesday)

  // It's as much of the listed cut as can be moved.
  claim if result is some(:send(tonnes, next)) {
    next.start == cut.day.start + 24
      and tonnes <= cut.tonnes()
      and can_move(self, cut.day, tonnes)
      and every more in tonnes + 1..=cut.tonnes() { not can_move(self, cut.day, more) }
  } else {
    result is none or every tonnes: Int { not can_move(self, cut.day, tonnes) }
  }

  // The reason that's given is true.
  claim if result is some(:full(next)) {
    next.start == cut.day.start + 24 and border_total(self, next) == 14_400
  }

  claim if result == some(:spent) {
    not is_in_reach(self, :border, cut.day, border_total(self, cut.day) - 1)
  }

  if cut.customer != :border { return none }
  next = try cut.day.next()
  tonnes = min(cut.tonnes(), @movable(cut.day))
  if tonnes > 0 { return :send(tonnes, next) }
  if @forecast.border.total(next) == orders.top_total { :full(next) } else { :spent }
}

// A shift that can't move all that's asked moves as much as it can. That happens in the report's
// other shifts, which may have sent the gas already.
fn Shift.move(edit self, day: Day, asked: Int) -> Move? {
  spec most = min(asked, old @movable(day))
  claim identical(self, Shift {
    ..old self,
    forecast: Forecast { ..old @forecast, border: @forecast.border },
  })

  claim if result is some(move) {
    move.tonnes == most > 0
      and has_moved(old self, self, day, most)
      and is_true_of(move, old self, self, day)
  } else {
    most <= 0 and identical(self, old self)
  }

  next = try day.next()
  tonnes = min(asked, @movable(day))
  if tonnes <= 0 { return none }
  (now, had) = (@now(), @tonnes_had(:border, day))
  @forecast.border.move(day, next, now, tonnes, had)
  Move {
    tonnes,
    from: day,
    to: next,
    from_total: @forecast.border.total(day),
    to_total: @forecast.border.total(next),
  }
}

// All the tonnes that have been moved to a next day. Gas that's moved twice counts twice.
pub fn Shift.tonnes_moved(self) -> Int {
  claim result == moved_in(@log)

  @log.sum(entry => if entry.news is :moved(move) { move.tonnes } else { 0 })
}

// The rest of this file is what the claims mean by their words. It's written apart from the code.

spec fn border_total(shift: Shift, day: Day) -> Int { ordered(shift, :border, day).sum() }

spec fn owed_in_all(shift: Shift) -> Int {
  border_total(shift, :monday) + border_total(shift, :tuesday) + border_total(shift, :wednesday)
}

spec fn moved_in(log: [Entry]) -> Int {
  log.sum(entry => if entry.news is :moved(move) { move.tonnes } else { 0 })
}

// Whether the hours that remain could bear so many tonnes going from a day's total to the next's.
spec fn can_move(shift: Shift, day: Day, tonnes: Int) -> Bool {
  next = day.next() else return false
  tonnes > 0
    and is_in_reach(shift, :border, day, border_total(shift, day) - tonnes)
    and border_total(shift, next) + tonnes <= 14_400
}

// Whether just so many tonnes have left a day's border total and joined the next's, and every other
// order is as it was.
spec fn has_moved(before: Shift, after: Shift, day: Day, tonnes: Int) -> Bool {
  after.forecast.power == before.forecast.power and every other: Day {
    if other == day {
      border_total(after, other) == border_total(before, other) - tonnes
    } else if other.start == day.start + 24 {
      border_total(after, other) == border_total(before, other) + tonnes
    } else {
      ordered(after, :border, other) == ordered(before, :border, other)
    }
  }
}

// Whether a shift has moved, and counted as moved, the most that it could of what was asked.
spec fn moves_its_most(before: Shift, after: Shift, day: Day, asked: Int) -> Bool {
  moved = moved_in(after.log) - moved_in(before.log)
  has_moved(before, after, day, moved)
    and (moved == 0 or (moved <= asked and can_move(before, day, moved)))
    and every more: Int { not (moved < more <= asked and can_move(before, day, more)) }
}

// Whether a move gives the tonnes that really left a day, and both days' true totals.
spec fn is_true_of(move: Move, before: Shift, after: Shift, day: Day) -> Bool {
  move.from == day
    and move.to.start == day.start + 24
    and move.tonnes == border_total(before, day) - border_total(after, day)
    and move.from_total == border_total(after, day)
    and move.to_total == border_total(after, move.to)
}

spec fn tells_of_move(before: Shift, after: Shift, day: Day) -> Bool {
  entry = after.log.last() else return false
  after.log == before.log + [entry]
    and entry.at == before.now()
    and entry.news is :moved(move)
    and is_true_of(move, before, after, day)
}
