// Finds the days that are far from their period's line, such as days away. They're only named: the
// line was fitted to them like any others.
import ./days { Day, mean_kwh }
import ./fit { Signature }
import ./line { Line }

fn distance(day: Day, line: Line) -> F64 { (day.kwh - line.kwh_at(day.temperature)).abs() }

fn median(numbers: [F64]) -> F64 {
  rising = numbers.sorted_by(number => number)
  (rising[(rising.size - 1) / 2] + rising[rising.size / 2]) / 2.0
}

// Returns them in order of date.
pub fn odd_days(signature: Signature) -> List<Day> {
  (line, days) = (signature.fit.line, signature.period.days)
  usual = median(days.map(day => distance(day, line)))
  mean = mean_kwh(days)

  // In a steady home, the first test alone would name days that are only slightly off.
  days.filter(day => {
    distance(day, line) > 3.0 * usual
      and distance(day, line) > max(line.kwh_at(day.temperature), mean) / 2.0
  })
}
