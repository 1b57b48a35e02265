import ./days { Day }
import ./homes { Home, days_of, retrofit_days, spread, study_of }

fn retrofit() -> Study { study_of(retrofit_days()[..60], retrofit_days()[60..]) }

test "the chart has a marker for each day, and the report's verdict and note" {
  chart = svg(study_of(retrofit_days()[..60], retrofit_days()[60..110]))
  expect chart.count("class='day before'") == 60
  expect chart.count("class='day after'") == 50
  expect svg(retrofit()).contains(">In the same weather, the home used 1.3 kWh a day less (7.2%)<")
  expect chart.contains(">No day was excluded: none has more than 2 hours missing.<")
}

test "days and lines are drawn where the axes say" {
  // The axes run from -1.5 to 34 °C, over 716 pixels, and from 0 to 46.15 kWh, over 420.
  chart = svg(retrofit())
  expect chart.contains("class='day before' cx='114.3' cy='226.0'")  // 0 °C and 40 kWh
  expect chart.contains(
    "class='fit before' points='104.2,216.9 416.8,499.0 558.0,499.0 699.2,307.9'"
  )
}

test "any two periods are drawn inside the frame" (ones: List<(i8, u16)>, others: List<(i8, u16)>) {
  var periods = List<List<Day>>()
  for points in [ones, others] {
    var days = Home { base: 0.0 }.exact_days([0.0])
    for (fifths, kwh) in points {
      days += days_of([Temperature.units(2 * Int(fifths))], _ => F64(kwh))
    }

    periods.push(days)
  }

  study = study_of(periods[0], periods[1])
  frame = Frame(study)
  for signature in [study.before, study.after] {
    days = signature.period.days
    points = days.map(day => frame.point(day.temperature, day.kwh))
    for point in points + frame.path(signature.fit.line, temperature_span(days)) {
      expect plot_left <= point.x <= plot_right and plot_top <= point.y <= plot_bottom + 0.01
    }
  }

  expect not svg(study).lower_ascii().contains("nan")
}

test "each bend is marked, and labeled with its temperature" {
  chart = svg(retrofit())
  side = each(Side.all)
  expect chart.count("class='bend {side.name}'") == 2
  expect chart.contains(">{side.title}: heating starts below 15.0 °C<")
  expect chart.contains(">{side.title}: cooling starts above 22.0 °C<")
}

test "a line with no bend gets no start of heating" {
  winter = spread(-10.0, 10.0, 30)
  chart = svg(study_of(Home { heating: 2.0 }.exact_days(winter), Home {}.exact_days(winter)))
  expect chart.contains(">Before: sloped, with no bend<") and chart.contains(">After: flat<")
  expect not chart.contains("class='bend") and not chart.contains("starts")
}

test "labels stay on the page and apart, when the bends are near an edge" {
  weather = each(
    spread(13.0, 24.0, 60) + spread(25.0, 70.0, 10),
    spread(-90.0, 12.0, 10) + spread(13.0, 24.0, 60),
  )
  days = Home { heating: 9.0, cooling: 9.0 }.exact_days(weather)
  study = study_of(days, days)
  [heating, cooling] = place_labels(Frame(study), :before, study) else panic("there are two bends")
  expect heating.left >= page_margin
  expect heating.left + heating.width < cooling.left
  expect cooling.left + cooling.width <= width - page_margin
}

test "the gap between the lines is shaded only from 3.5 to 29 °C, which both periods saw" {
  corners = "184.8,289.7 416.8,499.0 558.0,499.0 699.2,307.9 699.2,307.9 558.0,499.0 416.8,499.0 184.8,342.0"
  expect svg(retrofit()).contains("class='gap' points='{corners}'")
  expect svg(retrofit()).count("<polygon class='gap'") == 1
}

test "the panel has the report's numbers, in its order" {
  words = [
    "As metered",
    "20.9",
    "19.8",
    "1.1 kWh a day less (5.3%)",
    "In the same weather",
    "18.3",
    "17.0",
    "1.3 kWh a day less (7.2%)",
  ]
  chart = svg(retrofit())
  expect words.map(word => chart.find_bytes(">{word}<") else panic("no {word}")).is_sorted()
}

test "a winter and a summer aren't compared" {
  home = Home { heating: 2.0, cooling: 3.0 }
  chart =
    svg(study_of(home.exact_days(spread(-5.0, 10.0, 30)), home.exact_days(spread(18.0, 30.0, 30))))
  expect chart.contains(">No estimate: too little weather in common<")
  expect not chart.contains("class='gap'") and not chart.contains("class='blank shared'")
}
