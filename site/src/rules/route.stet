// What the pipeline is made of. Gas is counted in whole kilograms, so that none is lost to
// rounding.

pub const kg_per_tonne = 1000

// A section's pressure rises by one bar for every 60 tonnes that are packed into it.
pub const kg_per_bar = 60_000

// The pressure at which the gas field offers its gas to the first station.
pub const field_bar = 55.0

pub const section_count = 6

// The sections, from the gas field to the border, with their pressure limits in bar.
pub table Section | label: Str | floor: Int | ceiling: Int {
  coast           | "Coast"    | 50         | 76
  marsh           | "Marsh"    | 50         | 76
  plain           | "Plain"    | 48         | 74
  valley          | "Valley"   | 48         | 74
  hills           | "Hills"    | 52         | 72
  pass            | "Pass"     | 52         | 72
}

pub fn Section.floor_kg(self) -> Int { @floor * kg_per_bar }

pub fn Section.ceiling_kg(self) -> Int { @ceiling * kg_per_bar }

// Each compressor station pushes gas into the section that it feeds.
pub table Station | label: Str | feeds: Section {
  ashby           | "Ashby"    | :coast
  brook           | "Brook"    | :plain
  crag            | "Crag"     | :hills
}

// When gas is short, the customer with the least weight is the first to go without.
pub table Customer | label: Str      | section: Section | weight: Int {
  homes            | "Homes"         | :valley          | 10
  border           | "Border"        | :pass            | 3
  power            | "Power station" | :marsh           | 1
}

// A station's load, or the share of an order that's supplied.
pub type Percent = Int where 0 <= it <= 100

// An amount of gas for each customer, in kilograms.
pub data Amounts { homes: Size = 0, border: Size = 0, power: Size = 0 }

pub fn Amounts.of(self, customer: Customer) -> Size {
  match customer {
    :homes => @homes
    :border => @border
    :power => @power
  }
}

pub fn Amounts.total(self) -> Int { Int(@homes) + @border + @power }

pub fn Amounts.plus(self, other: Amounts) -> Amounts {
  Amounts {
    homes: @homes + other.homes,
    border: @border + other.border,
    power: @power + other.power,
  }
}

pub fn bar(kg: Int) -> F64 { F64(kg) / F64(kg_per_bar) }

pub fn tonnes(kg: Int) -> F64 { F64(kg) / F64(kg_per_tonne) }
