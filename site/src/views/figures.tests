import test_tabs { css, open_tab }
import ../page_steps { number_in, run_hours, text_of }

with test_tabs

test "the border's panel follows the day's total" {
  set_time_limit(120s)
  tab = open_tab("/")
  expect text_of(tab, ".prospect") == "Your schedule meets it by midnight."
  tab.type("Border flow", "400")
  run_hours(tab, 10)

  // The order rose to 11,250 t at 09:00, so the ten hours were ordered 9 × 450 + 480.
  expect text_of(tab, ".crossed") == "4,000 t of 11,250 t"
  expect (tab.attribute(css(".done"), "style") else "").contains("35.6%")
  expect (tab.attribute(css(".pace"), "style") else "").contains("40.3%")
  expect text_of(tab, ".prospect") == "Your schedule ends the day 1,650 t short."
  expect text_of(tab, ".missed") == "0 t"

  run_hours(tab, 14)
  expect text_of(tab, ".crossed") == "0 t of 10,800 t"
  expect text_of(tab, ".missed") == "1,650 t"
}

fn kilograms(text: Str) -> Int {
  digits = text.replace(",", "").replace(".", "").replace(" t", "").replace("−", "-")
  digits.to_int() else panic("{text} isn't an amount")
}

test "the balance that's shown adds up, whether the line is packed or drawn down" {
  tab = open_tab("/")
  load = each("100", "60")
  tab.type("Ashby load", load)
  run_hours(tab, 2)
  [homes, border, power, burned, added, entered] =
    tab.texts(css(".balance dd")).map(kilograms) else panic("six figures")
  expect (homes, border, power) == (278_000, 900_000, 300_000)  // Homes take 141 t, and then 137.
  expect homes + border + power + burned + added == entered
  expect (added > 0) == (load == "100")
  expect text_of(tab, ".fuel") == "{(burned + 500) / 1000} t"
}

test "the log has the newest entry first" {
  set_time_limit(120s)
  tab = open_tab("/")
  expect tab.is_visible("Nothing has happened yet.")
  run_hours(tab, 19)
  expect tab.texts(css(".logbook time")) == ["Mon 19:00", "Mon 09:00"]
}

test "the table has each customer's account" {
  tab = open_tab("/")
  tab.type("Power supply", "80")
  run_hours(tab, 10)
  expect text_of(tab, ".prospect") == "Your schedule ends the day 450 t short."
  expect text_of(tab, ".missed") == "300 t"
  cells = tab.texts(css(".deliveries tbody td"))
  expect cells[6..12] == ["Monday", "Border", "11,250 t", "4,500 t", "–", "450 t"]
  expect cells[12..18] == ["Monday", "Power station", "3,600 t", "1,200 t", "300 t", "720 t"]
  expect cells[30..36] == ["Tuesday", "Power station", "3,600 t", "0 t", "–", "–"]
}

test "the field's flow in the picture is what then enters the line" {
  tab = open_tab("/")
  shown = number_in(text_of(tab, ".field .figure"))
  run_hours(tab, 1)
  expect (kilograms(text_of(tab, ".sum dd")) + 500) / 1000 == shown
}
