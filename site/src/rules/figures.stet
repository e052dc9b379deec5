// How weights and lengths are written.
import ./steel { Kg, Meters }

pub fn kg(weight: Kg) -> Text { "{plain(weight)} kg" }

pub fn meters(length: Meters) -> Text { "{plain(length)} m" }

// Writes 1840.50 as "1,840.5". Nothing is rounded.
pub fn plain<T: Decimal>(number: T) -> Text {
  written = number.text()
  (whole, fraction) = written.cut('.')
  var digits: Text = fraction else ""
  while digits.ends_with("0") { digits.truncate(digits.size - 1) }
  units = whole.to_int() else panic("a decimal begins with a whole number")
  if digits.is_empty() { units.with_commas() } else { "{units.with_commas()}.{digits}" }
}

expect kg(1840.5) == "1,840.5 kg" and kg(22_000) == "22,000 kg" and kg(0) == "0 kg"
expect meters(0.05) == "0.05 m" and meters(11.475) == "11.475 m"
