// Writes numbers for people to read.
import printf

pub const max_places = 20
pub type Places = Int where 0 <= it <= max_places

// Returns the fewest decimal places that show a difference as small as `tolerance`.
pub fn places_for(tolerance: F64) -> Places {
  for places in 0..max_places {
    if F64.from_decimal(1, -places) <= tolerance { return places }
  }

  max_places
}

// A number that rounds to zero gets no minus sign, which would suggest a reversed flow.
pub fn fixed(number: F64, places: Places) -> Text {
  text = number.to_fixed(places)
  if text.to_float() == 0.0 { text.trim_prefix("-") } else { text }
}

// Returns the number that `fixed` shows. One that isn't finite is left as it is.
pub fn rounded(number: F64, places: Places) -> F64 {
  number.to_fixed(places).to_float() else number
}

// Three significant digits, which is enough for an error.
pub fn brief(number: F64) -> Text { printf.format_double(number, 'g', 3) }

// Fifteen significant digits, which shows a number from the user's file as they wrote it.
pub fn as_given(number: F64) -> Text {
  if number == 0.0 { "0" } else { printf.format_double(number, 'g', 15) }
}

// A sum, to the tolerance's decimal place and with no trailing zeros.
pub fn total(sum: F64, tolerance: F64) -> Text { as_given(rounded(sum, places_for(tolerance))) }

// Returns the number that `total` shows. Only a sum that overflowed doesn't read back.
pub fn rounded_total(sum: F64, tolerance: F64) -> F64 {
  total(sum, tolerance).to_float() else F64.infinity()
}

expect [5.0, 0.5, 0.001, 0.002, 1e-6, 1e-30].map(places_for) == [0, 1, 3, 3, 6, 20]
expect fixed(-0.004, 2) == "0.00" and fixed(-0.006, 2) == "-0.01"
expect rounded(1.26, 1) == 1.3 and rounded(F64.infinity(), 1) == F64.infinity()
expect brief(12.345) == "12.3" and brief(1e-7) == "1e-07"
expect as_given(1.2 * 3.0) == "3.6"
expect total(0.1 + 0.2, 1e-6) == "0.3" and rounded_total(1e16 + 2.0, 1.0) == 1e16
