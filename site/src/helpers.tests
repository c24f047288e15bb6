// Steps and readings that the page's tests share.
import json
import test_tabs { BrowserTab, css, open_blank_tab, open_tab, wait }
import ./planner/planner
import ./rules/advice { Plan }
import ./rules/forecast { Forecast }
import ./rules/line { Line }
import ./rules/replay
import ./rules/run { Run }
import ./rules/schedule { Control, Schedule, Setting }
import ./rules/shift { Shift }
import ./rules/shortfalls { Shortfall }

pub fn begin(name: Str) -> BrowserTab {
  tab = open_tab("/")
  tab.click("Shifts")
  tab.click(name)
  tab
}

pub fn open_phone(browser: Str = "phone") -> BrowserTab {
  tab = open_blank_tab(browser: browser)
  tab.add_touch_screen()
  tab.resize(390, 844)
  tab.visit("/")
  tab
}

// The second tap falls on whatever is then in the same place. That's near the target's foot, since
// the news may hang over its head.
pub fn double_tap(tab: BrowserTab, target: Str) {
  tab.hover(target)
  box = tab.bounding_box(target)
  (x, y) = (box.width / 2.0, box.height - 5.0)
  tab.finger_down(target, x, y)
  tab.finger_up()
  wait(150ms)
  top = css(if tab.count(css("dialog")) > 0 { "dialog" } else { "body" })
  frame = tab.bounding_box(top)
  tab.finger_down(top, box.x + x - frame.x, box.y + y - frame.y)
  tab.finger_up()
}

pub fn run_hours(tab: BrowserTab, hours: Int) {
  for _ in 0..hours { tab.click("One hour") }
}

pub fn send_cold_snap(tab: BrowserTab, degrees: Int) {
  tab.click("Cold snap")
  tab.type("Degrees colder", "{degrees}")
  tab.type("Hours of notice", "0")
  tab.click("Send the forecast")
}

// Sets the border's flow to 0, for one of the sliders' spans.
pub fn hold_the_border(tab: BrowserTab, span: Str) {
  tab.click(span)
  tab.type("Border flow", "0")
  tab.press_in("Border flow", "tab")
}

pub fn set_reserve(tab: BrowserTab, tonnes: Int) {
  tab.type("Reserve, in tonnes", "{tonnes}")
  tab.click("Set the reserve")
}

// Each run of hours that the recommendation lists as under the reserve, as "Mon 00:00 to Mon
// 04:00".
pub fn dips(tab: BrowserTab) -> List<Text> { tab.texts(css(".dips b")) }

// The tonnes by which the recommendation says that it cuts a customer.
pub fn cut_to(tab: BrowserTab, customer: Str) -> Int {
  tab.texts(css(".cuts b")).filter_map(cut => cut.strip_prefix("{customer} by ")).sum(number_in)
}

pub fn saved_shift(tab: BrowserTab) -> Shift {
  json.decode<replay.Record>(tab.stored(:local, "shift") else panic("nothing was saved")).restore()
}

// The whole text of the one element that a selector finds.
pub fn text_of(tab: BrowserTab, selector: Str) -> Text {
  [text] = tab.texts(css(selector)) else panic("{selector} should match just one element")
  text
}

// Moves the pointer to the middle of an hour on a chart, at a share of the chart's height.
pub fn point_at_hour(tab: BrowserTab, selector: Str, hour: Int, height: F64 = 0.5) {
  box = tab.bounding_box(css(selector))
  tab.point_at(css(selector), box.width * (F64(hour) + 0.5) / 72.0, box.height * (1.0 - height))
}

// The whole number in a figure such as "−1,250 t" or "813 t/h".
pub fn number_in(figure: Str) -> Int {
  figure.cut(' ').0.replace(",", "").replace("−", "-").to_int() else panic("{figure} has no number")
}

// A move of one slider that plainly betters a schedule's cuts, if there is one. This is the rule as
// README.md gives it, with every move projected in full, and it shares nothing with the planner.
pub fn plainly_better_move(run: Run, forecast: Forecast, schedule: Schedule) -> Text? {
  cuts = Plan(run, forecast, schedule).reductions
  (exact, shown) = weighted(cuts)
  if exact == 0 { return none }
  now = run.now()
  for until in Set.of([min(now + 3, 72), now / 24 * 24 + 24, 72]) {
    for control in Control.all {
      for value in 0..=control.top {
        var moved = copy schedule
        for hour in now..until { moved.hours[hour].set(control, value) }
        moved_cuts = Plan(run, forecast, moved).reductions
        if homes_short(moved_cuts) > homes_short(cuts) { continue }
        (left, left_shown) = weighted(moved_cuts)
        if left == 0
            or is_far_under(left, exact)
            or (left < exact and is_far_under(left_shown, shown)) {
          return "{control.label} at {value} from hour {now} to {until} takes {exact} to {left}"
        }
      }
    }
  }

  none
}

pub fn homes_short(cuts: [Shortfall]) -> Int {
  (cuts.sum(cut => if cut.customer == :homes { cut.kg } else { 0 }) + 999) / 1000
}

// The most tonnes that a plan may take from homes.
pub fn homes_limit(run: Run, forecast: Forecast, own: Schedule) -> Int {
  shut = Schedule.steady(Setting { loads: [100, 100, 0], border: 0, power: 0 })
  min(
    homes_short(Plan(run, forecast, own).reductions),
    homes_short(Plan(run, forecast, shut).reductions),
  )
}

// Whether a new plan's cuts are reason enough to leave an old plan, in an hour with no news.
pub fn is_worth_a_quiet_change(before: [Shortfall], after: [Shortfall]) -> Bool {
  ((exact, shown), (left, left_shown)) = (weighted(before), weighted(after))
  is_better =
    (left == 0 and exact > 0) or (is_far_under(left, exact) and is_far_under(left_shown, shown))
  is_better and homes_short(after) <= homes_short(before) and after.all(new => {
    before.any(cut => cut.customer == new.customer and cut.day == new.day)
  })
}

// The weighted shortfall in kilograms: exactly, and from the whole tonnes that the page shows.
fn weighted(cuts: [Shortfall]) -> (Int, Int) {
  var exact = 0, shown = 0
  for cut in cuts {
    weight = match cut.customer {
      :homes => 10
      :border => 3
      :power => 1
    }

    exact += weight * cut.kg
    shown += weight * cut.kg.ceil_div(1000) * 1000
  }

  (exact, shown)
}

fn is_far_under(after: Int, before: Int) -> Bool {
  before - after > 10_000 and (before - after) * 100 > before * 2
}

// Each section's limits in bar, written out again.
const limits = [(50, 76), (50, 76), (48, 74), (48, 74), (52, 72), (52, 72)]

// Whether a schedule makes a small cut to homes or the power station, though no section ever comes
// within a third of a bar of its floor. A third of a bar in all six is 120 t, which is over a fifth
// of such a cut. The border doesn't count, since its meter alone can force a cut.
pub fn cuts_with_gas_in_hand(run: Run, forecast: Forecast, schedule: Schedule) -> Bool {
  plan = Plan(run, forecast, schedule)
  for reading in plan.projection.readings[run.now()..] {
    for i, (floor, _) in limits {
      if reading.line.gas[i] < floor * 60_000 + 20_000 { return false }
    }
  }

  plan.reductions.any(cut => cut.customer != :border) and weighted(plan.reductions).0 < 500_000
}

// Whether a line is at least half a bar inside every limit.
pub fn has_room(line: Line) -> Bool {
  for i, (floor, ceiling) in limits {
    if not (floor * 60_000 + 30_000 <= line.gas[i] <= ceiling * 60_000 - 30_000) { return false }
  }

  true
}

// If a schedule comes within half a bar of a limit, a plain way not to that takes nothing from any
// delivery, if there is one. It tries every move of one slider, and steady running.
pub fn way_to_keep_clear(run: Run, forecast: Forecast, schedule: Schedule) -> Text? {
  if keeps_clear(run, forecast, schedule) { return none }
  (now, cuts) = (run.now(), Plan(run, forecast, schedule).reductions)
  for until in Set.of([min(now + 3, 72), now / 24 * 24 + 24, 72]) {
    for control in Control.all {
      for value in 0..=control.top {
        var moved = copy schedule
        for hour in now..until { moved.hours[hour].set(control, value) }
        if keeps_clear(run, forecast, moved) and cuts_no_more(Plan(run, forecast, moved), cuts) {
          return "{control.label} at {value} from hour {now} to {until}"
        }
      }
    }
  }

  for load in 40..=100 by 10 {
    for border in [450, 500, 600] {
      steady = Schedule.steady(Setting { loads: [min(load + 30, 100), load, load - 20], border })
      if keeps_clear(run, forecast, steady) and cuts_no_more(Plan(run, forecast, steady), cuts) {
        return "Steady running from hour {now}, with Brook at {load} and the border at {border}"
      }
    }
  }

  none
}

// An hour at which the line is clear and only the border is still to be cut, from which a schedule
// comes close to a limit again, though a plan made then wouldn't and would take no more from
// anyone.
pub fn needless_return(take run: Run, forecast: Forecast, schedule: Schedule) -> Int? {
  while not keeps_clear(run, forecast, schedule) {
    cuts = Plan(run, forecast, schedule).reductions
    if has_room(run.line()) and cuts.all(cut => cut.customer == :border) {
      anew = planner.propose(run, forecast)
      if keeps_clear(run, forecast, anew) and cuts_no_more(Plan(run, forecast, anew), cuts) {
        return run.now()
      }
    }

    run.advance(forecast, schedule.hours[run.now()])
  }

  none
}

fn keeps_clear(take run: Run, forecast: Forecast, schedule: Schedule) -> Bool {
  while run.now() < 72 {
    run.advance(forecast, schedule.hours[run.now()])
    if not has_room(run.line()) { return false }
  }

  true
}

pub fn cuts_no_more(plan: Plan, cuts: [Shortfall]) -> Bool {
  plan.reductions.all(new => {
    cuts.any(cut => cut.customer == new.customer and cut.day == new.day and cut.kg >= new.kg)
  })
}
