// Temperatures stay in the scale that the input uses, from the readings to the chart.

pub table Scale | column: Str | symbol: Str | lowest: Int | highest: Int {
  celsius       | "temp_c"    | "°C"        | -100        | 70
  fahrenheit    | "temp_f"    | "°F"        | -148        | 158
}

// A day's mean, or a bend. Tenths are exact, so "colder than the bend" has no rounding in it.
pub type Temperature = Decimal(1)

pub fn as_float(temperature: Temperature) -> F64 { F64(temperature.units) / 10.0 }

pub fn Scale.show(self, temperature: Temperature) -> Text { "{temperature} {@symbol}" }

// From `low` to `high`, including both.
pub data Span { low: Temperature, high: Temperature }

// Returns every temperature in the span, from the coldest.
pub fn Span.steps(self) -> List<Temperature> {
  List.filled_by(@high.units - @low.units + 1, step => Temperature.units(@low.units + step))
}

pub fn Span.show(self, scale: Scale) -> Text {
  if @low == @high { scale.show(@low) } else { "{@low} to {scale.show(@high)}" }
}
