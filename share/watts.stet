// Power is counted in whole watts everywhere.

// A village turbine gives well under a megawatt, so anything above that is a typing mistake.
pub type Watts = Int
  where 1 <= it <= 1_000_000, "Enter a whole number of watts, from 1 to 1,000,000."

// A turbine's output is 0 until the operator enters it, and while it's shut down.
pub type Output = Int
  where 0 <= it <= 1_000_000, "Enter a whole number of watts, from 0 to 1,000,000."

pub fn watts_text(watts: Int) -> Text { "{watts.with_commas()} W" }

expect watts_text(12_500) == "12,500 W"
