// Temperatures stay in the scale that the input uses, from the readings to the chart.

// `reach` is how far a day's temperature may be from another, and still count as having seen it.
pub table Scale | column: Str | symbol: Str | lowest: Int | highest: Int | reach: Temperature {
  celsius       | "temp_c"    | "°C"        | -70         | 70           | 1.0
  fahrenheit    | "temp_f"    | "°F"        | -94         | 158          | 1.8
}

// A day's mean, or a bend. Tenths are exact, so "colder than the bend" has no rounding in it.
pub type Temperature = Decimal(1)

pub fn as_float(temperature: Temperature) -> F64 { F64(temperature.units) / 10.0 }

pub fn Scale.show(self, temperature: Temperature) -> Text { "{temperature} {@symbol}" }

// From `low` to `high`, including both.
pub data Span { low: Temperature, high: Temperature }

pub fn Span.has(self, temperature: Temperature) -> Bool { @low <= temperature <= @high }

// Returns every temperature in the span, from the coldest.
pub fn Span.steps(self) -> List<Temperature> {
  claim every temperature: Temperature {
    if @has(temperature) { result.has(temperature) }
  }

  List.filled_by(@high.units - @low.units + 1, step => Temperature.units(@low.units + step))
}

pub fn Span.show(self, scale: Scale) -> Text {
  if @low == @high { scale.show(@low) } else { "{@low} to {scale.show(@high)}" }
}
