import test_tabs { css, open_tab, wait }
import ../page_steps { begin, log, run_hours, text_of }
import ../rules/outages { Fix }
import ../rules/route { Station }
import ../rules/scenarios { Event }
import ../rules/shift { Shift }

fn promised(fix: Fix, now: calendar.Hour) -> Text {
  var forecast = Shift(:moving_target).forecast
  _ = forecast.trip(:crag, now) and forecast.mend(:crag, fix, now)
  promise(forecast.recovery(:crag, now))
}

expect promised(:repair, 69) == "stopped until the shift ends."
expect promised(:spare, 63) == "stopped until Wed 16:00, then at most 65% until the shift ends."

test "the bulletin gives the briefing, and then the latest news" with test_tabs {
  tab = open_tab("/")
  expect tab.has_text(css(".bulletin"), "Hard cold is forecast for Tuesday.")
  run_hours(tab, 10)
  expect text_of(tab, ".bulletin time") == "Mon 09:00"
  expect text_of(tab, ".bulletin .item")
    == "Border order for Monday revised from 10,800 t to 11,250 t."
  run_hours(tab, 9)
  expect text_of(tab, ".bulletin .item") == "New forecast: 4 °C colder from Tue 12:00 to Wed 04:00."
  run_hours(tab, 5)
  expect text_of(tab, ".bulletin .item") == "Monday’s border total was missed by 450 t."
}

test "a rise that can't be had at all stops the clock, and is logged as refused" with test_tabs {
  tab = open_tab("/")
  tab.type("New total, in tonnes", "14400")
  for label in ["Revise the order", "Run"] { tab.click(label) }
  wait(12s)
  expect text_of(tab, ".clock") == "Monday 09:00" and tab.is_visible("Run")
  for _ in 0..2 {
    expect log(tab) == [
      "Border order for Monday: the buyer asked for 450 t more. All of it was refused, as a meter passes 600 t/h at most. The total stays at 14,400 t.",
      "Border order for Monday revised from 10,800 t to 14,400 t.",
    ]

    tab.reload()
  }
}

test "a rise that only partly fits is one entry, which says how much was refused" with test_tabs {
  set_time_limit(120s)
  tab = begin("Moving target")
  tab.type("Buyer", "Power station")
  tab.type("Day", "Tuesday")
  tab.type("New total, in tonnes", "14000")
  tab.click("Revise the order")
  run_hours(tab, 31)
  expect log(tab).filter(entry => entry.starts_with("Power station order")) == [
    "Power station order for Tuesday: the buyer asked for 1,300 t more. 1,019 t of it was refused, as a meter passes 600 t/h at most. The total went from 14,000 t to 14,281 t.",
    "Power station order for Tuesday revised from 3,360 t to 14,000 t.",
  ]
}

test "a fall that comes too late is logged as refused" with test_tabs {
  set_time_limit(120s)
  tab = begin("Moving target")
  run_hours(tab, 14)
  tab.type("New total, in tonnes", "6300")
  tab.click("Revise the order")
  run_hours(tab, 1)
  expect text_of(tab, ".bulletin")
    == "Mon 15:00 Border order for Monday: the buyer asked for 900 t less. All of it was refused, as 6,300 t has already been delivered. The total stays at 6,300 t."
}

test "each refusal is worded for what stands in its way" {
  var shift = Shift(:tired_machines)
  shift.set(:border, 400, 0, 72)
  for _ in 0..2 { shift.advance() }
  (event, said) = each(
    (
      Event.change(:border, :monday, -10_000),
      "Border order for Monday: the buyer asked for 10,000 t less. 100 t of it was refused, as 900 t was ordered for the hours gone. The total went from 10,800 t to 900 t.",
    ),
    (
      Event.change(:power, :wednesday, -4000),
      "Power station order for Wednesday: the buyer asked for 4,000 t less. 400 t of it was refused, as a total can’t be under 0 t. The total went from 3,600 t to 0 t.",
    ),
  )

  expect shift.add(event) and tell(shift.log[shift.log.size - 1].news) == said
}

// The hour that the words after `lead` name, if they're there.
fn hour_after(words: Str, lead: Str) -> Int? {
  rest = try words.cut_text(lead).1
  if rest.starts_with("the shift ends") { return 72 }
  List.filled_by(72, hour => stamp(hour)).find_where(name => rest.starts_with(name))
}

type Step = wait(u8) | trip(Station) | mend(Station, Fix)

test "a station does just what was said of it when its fix was ordered" (steps: List<Step>) {
  var shift = Shift(:moving_target)
  for step in steps {
    match step {
      :wait(hours) => for _ in 0..hours % 8 { shift.advance() }
      :trip(station) => _ = shift.add(:trip(station))
      :mend(station, fix) => {
        _ = shift.add(:trip(station))
        if not shift.add(:mend(station, fix)) { continue }
        said = tell(shift.log[shift.log.size - 1].news)
        restarts = hour_after(said, "stopped until ") else panic("it should say when")
        is_whole_at = hour_after(said, "at most 65% until ") else restarts
        for hour in shift.now()..72 {
          expect shift.forecast.top_load(station, hour)
            == if hour < restarts { 0 } else if hour < is_whole_at { 65 } else { 100 }
        }
      }
    }
  }
}
