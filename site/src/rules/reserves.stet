// The gas that the dispatcher wants kept in hand against a trip, and where a run falls under it.
import ./calendar { Time }
import ./line { most_in_hand }
import ./run { Run }

// In whole tonnes.
pub type Reserve = Int where 0 <= it <= most_in_hand

// An unbroken run of hours, `from..until`, that end under the reserve, and the least in hand then.
pub data Dip { from: Time, until: Time, least: Int }

// Whether an hour that has run ended under the reserve. It's written straight from the readings:
// the six lowest pressures come to 300 bar, at 60 t each.
spec fn ends_under(run: Run, reserve: Reserve, hour: Int) -> Bool {
  0 <= hour < run.now() and run.readings[hour].line.gas.sum() - 18_000_000 < reserve * 1000
}

// Whether a dip has only hours that end under the reserve, stops only where they do, and gives
// just how low they go.
spec fn is_exact(dip: Dip, run: Run, reserve: Reserve, since: Time) -> Bool {
  since <= dip.from < dip.until <= run.now()
    and (every hour in dip.from..dip.until { ends_under(run, reserve, hour) })
    and (dip.from == since or not ends_under(run, reserve, dip.from - 1))
    and not ends_under(run, reserve, dip.until)
    and (every hour in dip.from..dip.until { dip.least <= run.readings[hour].line.in_hand() })
    and (any hour in dip.from..dip.until { dip.least == run.readings[hour].line.in_hand() })
}

// Every dip in the hours from `since` on, once each and in order.
pub fn dips(run: Run, reserve: Reserve, since: Time) -> List<Dip> {
  claim every dip in result { is_exact(dip, run, reserve, since) }
  claim every i in 1..result.size { result[i - 1].until < result[i].from }
  claim every hour in since..run.now() {
    not ends_under(run, reserve, hour) or any dip in result { dip.from <= hour < dip.until }
  }

  var found = List<Dip>(), from = since
  while from < run.now() {
    invariant since <= from
    invariant from >= run.now() or from == since or not ends_under(run, reserve, from - 1)
    invariant every dip in found { is_exact(dip, run, reserve, since) }
    invariant every dip in found { dip.until < from or from >= run.now() }

    var until = from
    while until < run.now() and run.readings[until].line.in_hand() < reserve { until += 1 }
    if until > from {
      found.push(Dip { from, until, least: run.least_in_hand(from, until) })
    }

    from = min(until + 1, run.now())
  }

  found
}

// How far a run is from keeping the reserve in the hours from `since` on: the tonnes by which each
// ends under it, all added up.
pub fn deficit(run: Run, reserve: Reserve, since: Time) -> Int {
  claim result == range_list(since, run.now()).sum(hour => lack(run, reserve, hour))
  claim result >= 0
  claim (result == 0) == every hour in since..run.now() { not ends_under(run, reserve, hour) }

  var total = 0
  for hour in since..run.now() { total += max(0, reserve - run.readings[hour].line.in_hand()) }
  total
}

spec fn lack(run: Run, reserve: Reserve, hour: Int) -> Int {
  if ends_under(run, reserve, hour) { reserve - run.readings[hour].line.in_hand() } else { 0 }
}
