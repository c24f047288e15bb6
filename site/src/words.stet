// How amounts and shortfalls are written.
import ./rules/calendar
import ./rules/phases
import ./rules/route { Customer, kg_per_tonne }
import ./rules/shortfalls { Shortfall }

// To the nearest tonne, as in "1,250 t".
pub fn tonnes(kg: Int) -> Text { whole(whole_tonnes(kg)) }

// To the kilogram, as in "−1,249.500 t".
pub fn exact(kg: Int) -> Text {
  (whole_part, rest) = (kg.abs() / kg_per_tonne, kg.abs() % kg_per_tonne)
  "{sign(min(kg, 0))}{whole_part.with_commas()}.{rest.zero_pad(3)} t"
}

pub fn rate(kg_in_an_hour: Int) -> Text { "{tonnes(kg_in_an_hour)}/h" }

pub fn whole(tonnes: Int) -> Text { "{tonnes.with_commas()} t" }

pub fn shortage(tonnes: Int) -> Text {
  if tonnes > 0 { "{whole(tonnes)} short" } else { "Nobody short" }
}

pub fn change(kg: Int) -> Text { "{sign(whole_tonnes(kg))}{tonnes(kg.abs())}" }

pub fn pressure(bar: F64) -> Text { "{bar.to_fixed(1)} bar" }

pub fn degrees(celsius: F64) -> Text {
  rounded = celsius.round().to_int_clamped(-99, 99)
  if rounded < 0 { "−{-rounded} °C" } else { "{rounded} °C" }
}

// When a shortfall falls, as in "Tue 15:00–22:00".
pub fn span(cut: Shortfall) -> Text {
  if cut.customer == :border { return "{cut.day.label}’s total" }
  "{calendar.stamp(cut.first)}–{(cut.last + 1 - cut.day.start).zero_pad(2)}:00"
}

pub table verb(trend: phases.Trend) -> Str {
  :pack => "Pack"
  :hold => "Hold"
  :draw => "Draw down"
}

pub fn brief(customer: Customer) -> Str {
  if customer == :power { "Power" } else { customer.label }
}

pub fn whole_tonnes(kg: Int) -> Int { kg.sign() * ((kg.abs() + kg_per_tonne / 2) / kg_per_tonne) }

fn sign(n: Int) -> Str {
  if n > 0 { "+" } else if n < 0 { "−" } else { "" }
}

expect tonnes(1_249_500) == "1,250 t" and tonnes(499) == "0 t"
expect exact(-50) == "−0.050 t" and exact(1_249_500) == "1,249.500 t"
expect change(-1_500) == "−2 t" and change(400) == "0 t" and change(7_000) == "+7 t"
expect degrees(-0.3) == "0 °C" and degrees(-11.6) == "−12 °C"

expect span(Shortfall { customer: :power, day: :tuesday, kg: 1, first: 39, last: 47 })
  == "Tue 15:00–24:00"
