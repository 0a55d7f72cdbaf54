// Temperatures, which are written and shown in one way wherever they come from.

pub type Degrees = Decimal(2)
pub type Celsius = Degrees where it >= -273.15, "can't be below absolute zero"

// What `read_celsius` accepts, for a message about what it doesn't.
pub const celsius_rule = "a number from -273.15 up, with at most 2 decimal places"

pub fn read_celsius(text: Str) -> Celsius? { Celsius.of(try Degrees.read(text)) }

pub fn degrees(temperature: Celsius) -> Text { temperature.text().without_trailing_zeros() }

test "a temperature is shown without trailing zeros" {
  (typed, shown) = each(("100.00", "100"), ("37.50", "37.5"), ("-0", "0"), ("-273.15", "-273.15"))
  expect read_celsius(typed).map(temperature => degrees(temperature)) == shown
}

expect read_celsius(each("", "-273.16", "20.001", "25 C")) is none
