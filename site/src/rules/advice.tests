import ./forecast { mild }
import ./orders { Orders }
import ./run { after, fresh, usual }
import ./schedule { Setting }

fn steady(setting: Setting) -> Schedule { Schedule.steady(setting) }

test "a proposal that ends a shortfall is recommended, however small that is" {
  current = steady(Setting { ..usual, power: 99 })
  plan = recommend(after(71, mild(), usual), mild(), current, steady(usual))
  expect plan.cuts == []
  expect plan.schedule.hours[70].power == 99 and plan.schedule.hours[71].power == 100
}

test "a proposal that saves fuel by failing the border is turned down" {
  proposed = steady(Setting { loads: [40, 20, 10], border: 200 })
  expect recommend(fresh(), mild(), steady(usual), proposed).schedule == steady(usual)
}

test "a proposal is recommended for its fuel only if it saves enough" {
  wasteful = steady(Setting { ..usual, loads: [100, 100, 100] })
  expect recommend(fresh(), mild(), wasteful, steady(usual)).schedule == steady(usual)
  expect recommend(after(71, mild(), usual), mild(), steady(usual), wasteful).schedule
    == steady(usual)
  similar = steady(Setting { ..usual, loads: [80, 45, 34] })
  expect recommend(after(60, mild(), usual), mild(), steady(usual), similar).schedule
    == steady(usual)
}

test "a plan names what's still to be missed, and not what has been" {
  slow = Setting { ..usual, border: 390 }
  plan = recommend(after(24, mild(), slow), mild(), steady(slow), steady(slow))
  expect plan.cuts.map(cut => (cut.day.name, cut.kg))
    == [("tuesday", 240_000), ("wednesday", 240_000)]
}

test "a schedule that ends within half a bar of a floor gives way, however little is at stake" {
  // Pass settles at 52.6 bar with Crag at 19%, and an hour at 15% takes it under 52.5.
  clear = Setting { ..usual, loads: [80, 45, 19] }
  close = Setting { ..usual, loads: [80, 45, 15] }
  run = after(71, mild(), clear)
  expect Plan(run, mild(), steady(close)).cuts == []
  expect recommend(run, mild(), steady(close), steady(clear)).schedule.hours[71] == clear
  expect recommend(run, mild(), steady(clear), steady(close)).schedule.hours[71] == clear
}

test "homes outrank the weights, and the others are shut off only if nothing else spares them" {
  // Coast and Marsh are drained and Ashby is idle, so homes have only what Crag leaves them.
  drawing = Setting { loads: [0, 100, 100], border: 600 }
  run = after(68, mild(), Setting { ..drawing, loads: [40, 45, 35] })
  (careful, drawn) = (steady(Setting { ..drawing, loads: [0, 100, 0] }), steady(drawing))
  expect Plan(run, mild(), careful).homes_cut() < Plan(run, mild(), drawn).homes_cut()
  expect recommend(run, mild(), drawn, drawn).schedule.hours[68] == others_off
  expect recommend(run, mild(), drawn, steady(usual)).schedule.hours[68] == usual
}

// The last hour's plan, which gives the power station this share of 100 t, and the border this much
// of the 400 t that it's owed.
fn last_hour(power: Int, border: Int = 400) -> Plan {
  forecast = Forecast { ..mild(), power: Orders.flat(100) }
  Plan(after(71, forecast, usual), forecast, steady(Setting { ..usual, power, border }))
}

test "a quiet hour's plan has to serve everyone, or save more than 10 and more than 2%" {
  expect is_worth_a_quiet_change(last_hour(99), last_hour(100))
  expect not is_worth_a_quiet_change(last_hour(100), last_hour(100))
  expect is_worth_a_quiet_change(last_hour(50), last_hour(61))
  expect not is_worth_a_quiet_change(last_hour(50), last_hour(60))

  // The border's 300 t and the power station's 100 t weigh 1,000.
  expect is_worth_a_quiet_change(last_hour(0, border: 100), last_hour(21, border: 100))
  expect not is_worth_a_quiet_change(last_hour(0, border: 100), last_hour(20, border: 100))
}

test "a quiet hour's plan cuts nobody new, however much that would save" {
  expect not is_worth_a_quiet_change(last_hour(0), last_hour(100, border: 399))
}

// The usual loads leave the line mostly under 4,000 t in hand, and these take it over.
const packing = Setting { ..usual, loads: [85, 47, 36] }

// The setting that's advised for the first hour, where the usual one is proposed with no reserve.
fn advised(current: Schedule, guarded: Schedule, reserve: Reserve) -> Setting {
  advise(
    fresh(),
    mild(),
    current,
    Proposal { unreserved: steady(usual), guarded },
    reserve,
  ).schedule.hours[0]
}

test "a reserve outranks fuel, but no more is burned than it needs" {
  current = steady(each(usual, packing))
  expect advised(current, steady(packing), 4000) == packing
  expect advised(current, steady(usual), 1000) == usual
  expect advised(current, steady(packing), 0) == usual
}

test "a schedule that keeps more in hand at the cost of anything but fuel isn't advised" {
  var costly = steady(packing)
  match each("a delivery", "the half bar", "the border's hours") {
    "a delivery" => costly.hours[70].power = 99
    "the half bar" => for edit setting in costly.hours[40..] { setting.loads = [100, 100, 100] }
    else => (costly.hours[0].border, costly.hours[23].border) = (399, 401)
  }

  expect advised(steady(usual), costly, 4000) == usual
  expect advised(costly, steady(usual), 4000) == usual
}

test "a reserve doesn't move a cut to another day, even to make it smaller" {
  var unreserved = steady(usual), guarded = steady(packing)
  (unreserved.hours[30].power, guarded.hours[50].power) = (50, 99)
  expect advise(fresh(), mild(), unreserved, Proposal { unreserved, guarded }, 4000).schedule
    == unreserved
  guarded = unreserved.then(steady(packing), 31)
  expect advise(fresh(), mild(), unreserved, Proposal { unreserved, guarded }, 4000).schedule
    == guarded
}
