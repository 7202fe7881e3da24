// Writes a number to at most `places` decimals, with no zeros at its end.
pub fn short(number: F64, places: Int = 2) -> Text {
  require 0 <= places <= 6

  rounded = number.round_to(places)

  // A small negative number would otherwise be written as "-0".
  if rounded == 0.0 { return "0" }
  text = rounded.without_exponent()
  text.strip_suffix(".0") else text
}

test short {
  12.0, 2    => "12"
  100.0, 0   => "100"
  0.12549, 3 => "0.125"
  -1.5, 2    => "-1.5"
  -0.001, 2  => "0"
}

// Returns the number that's `share` of the way from one to the other.
pub fn blend(from: F64, to: F64, share: F64) -> F64 { from + (to - from) * share }

// This is `clamp`, except that it turns a NaN into `low`, so its answer is always in range.
pub fn within(number: F64, low: F64, high: F64) -> F64 {
  claim if low <= high { low <= result <= high }
  claim if low <= number <= high { result == number }

  if number > high { high } else if number >= low { number } else { low }
}
