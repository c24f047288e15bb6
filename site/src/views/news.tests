import test_tabs { css, open_tab }
import ../helpers { run_hours, text_of }
import ../rules/outages { Work }

expect promise(Work { fix: :repair, ordered: 69 }) == "stopped until the shift ends."

expect promise(Work { fix: :spare, ordered: 63 })
  == "stopped until Wed 16:00, then at most 65% until the shift ends."

test "the bulletin gives the briefing, and then the latest news" with test_tabs {
  tab = open_tab("/")
  expect tab.has_text(css(".bulletin"), "Hard cold is forecast for Tuesday.")
  run_hours(tab, 10)
  expect text_of(tab, ".bulletin time") == "Mon 09:00"
  expect text_of(tab, ".bulletin .item")
    == "Border order for Monday revised from 10,800 t to 11,250 t."
  run_hours(tab, 9)
  expect text_of(tab, ".bulletin .item") == "New forecast: 4 °C colder from Tue 12:00 to Wed 04:00."
  run_hours(tab, 5)
  expect text_of(tab, ".bulletin .item") == "Monday’s border total was missed by 450 t."
}
