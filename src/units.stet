// Temperatures stay in the scale that the input uses, from the readings to the chart.

pub table Scale | column: Str | symbol: Str | lowest: Int | highest: Int {
  celsius       | "temp_c"    | "°C"        | -100        | 70
  fahrenheit    | "temp_f"    | "°F"        | -148        | 158
}
