// Finds the weather that two periods have in common.
import ./days { Day, temperature_span }
import ./units { Span, Temperature }

// A period saw a temperature if it had a day at least as cold, one at least as warm, and one
// nearby.
pub spec fn saw(days: [Day], temperature: Temperature, reach: Temperature) -> Bool {
  (any day in days { day.temperature <= temperature })
    and (any day in days { day.temperature >= temperature })
    and (any day in days {
      (day.temperature.units - temperature.units).abs() <= reach.units
    })
}

// The temperature of each of `days` that the other period saw too, in order.
pub spec fn seen_by(days: [Day], other: [Day], reach: Temperature) -> [Temperature] {
  days.map(day => day.temperature).filter(temperature => saw(other, temperature, reach))
}

pub spec fn days_seen_by(days: [Day], other: [Day], reach: Temperature) -> [Day] {
  days.filter(day => saw(other, day.temperature, reach))
}

pub fn is_within_reach(day: Day, temperature: Temperature, reach: Temperature) -> Bool {
  temperature - reach <= day.temperature <= temperature + reach
}

pub fn has_seen(days: [Day], temperature: Temperature, reach: Temperature) -> Bool {
  claim result == saw(days, temperature, reach)

  days.any(day => is_within_reach(day, temperature, reach))
    and days.any(day => day.temperature <= temperature)
    and days.any(day => day.temperature >= temperature)
}

// `spans` are the unbroken ranges that both periods saw, from the coldest. `before` and `after` are
// the temperatures of each period's days in those ranges.
pub data Overlap { spans: List<Span>, before: List<Temperature>, after: List<Temperature> }

// Joins temperatures that are a tenth apart.
fn unbroken_spans(rising: [Temperature]) -> List<Span> {
  var spans = List<Span>()
  for temperature in rising {
    if edit spans.last() is some(span) and temperature == span.high + 0.1 {
      span.high = temperature
    } else {
      spans.push(Span { low: temperature, high: temperature })
    }
  }

  spans
}

// Returns each tenth of a degree that both periods saw, from the coldest.
fn shared_temperatures(before: [Day], after: [Day], reach: Temperature) -> List<Temperature> {
  claim every temperature in result {
    saw(before, temperature, reach) and saw(after, temperature, reach)
  }

  claim every temperature: Temperature {
    if saw(before, temperature, reach) and saw(after, temperature, reach) {
      result.has(temperature)
    }
  }

  temperature_span(before).steps().filter(temperature => {
    has_seen(before, temperature, reach) and has_seen(after, temperature, reach)
  })
}

fn temperatures_among(days: [Day], shared: [Temperature]) -> List<Temperature> {
  days.map(day => day.temperature).filter(temperature => shared.has(temperature))
}

// A period saw each of its own days, so only the other period decides whether one is shared.
proof fn keeps_shared_days(days: [Day], other: [Day], shared: [Temperature], reach: Temperature) {
  require every temperature in shared { saw(other, temperature, reach) }
  require every day in days {
    if saw(days, day.temperature, reach) and saw(other, day.temperature, reach) {
      shared.has(day.temperature)
    }
  }

  claim days.map(day => day.temperature).filter(temperature => shared.has(temperature))
    == seen_by(days, other, reach)

  filter_same(
    days.map(day => day.temperature),
    temperature => shared.has(temperature),
    temperature => saw(other, temperature, reach),
  )
}

// A period's shared temperatures pick out its shared days, and there's one for each of them.
pub proof fn picks_shared_days(days: [Day], other: [Day], reach: Temperature) {
  claim identical(
    days.filter(day => seen_by(days, other, reach).has(day.temperature)),
    days_seen_by(days, other, reach),
  )
  claim days_seen_by(days, other, reach).size == seen_by(days, other, reach).size

  filter_same(
    days,
    day => seen_by(days, other, reach).has(day.temperature),
    day => saw(other, day.temperature, reach),
  )
}

pub fn find(before: [Day], after: [Day], reach: Temperature) -> Overlap {
  claim every temperature in result.before + result.after {
    saw(before, temperature, reach) and saw(after, temperature, reach)
  }

  // No shared day is left out, or taken twice.
  claim result.before == seen_by(before, after, reach)
  claim result.after == seen_by(after, before, reach)

  shared = shared_temperatures(before, after, reach)
  proof keeps_shared_days(before, after, shared, reach)
  proof keeps_shared_days(after, before, shared, reach)
  Overlap {
    spans: unbroken_spans(shared),
    before: temperatures_among(before, shared),
    after: temperatures_among(after, shared),
  }
}
