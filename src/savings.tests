import ./days { Day, Period }
import ./homes { Home, is_near, spread }

fn signature_of(days: [Day]) -> Signature {
  Signature(Period { first: days[0].date, last: days[days.size - 1].date, days }, 10)
}

fn estimate_of(before: [Day], after: [Day]) -> Estimate? {
  compare(signature_of(before), signature_of(after), 1.0, 10).estimate
}

fn saving_of(before: [Day], after: [Day]) -> F64 {
  (estimate_of(before, after) else panic("the periods overlap")).saving()
}

const hard_winter = spread(-10.0, 20.0, 61)
const mild_winter = spread(0.0, 20.0, 41)

test "a milder winter saves nothing" {
  home = Home { heating: 2.0 }
  expect is_near(saving_of(home.exact_days(hard_winter), home.exact_days(mild_winter)), 0.0)
}

test "a real saving shows, even through a harder winter" {
  before = Home { heating: 2.0 }.exact_days(mild_winter)
  after = Home { heating: 1.5 }.exact_days(hard_winter)

  // The 41 shared days are 0, 0.5 … 15 degrees below the start of heating, or else above it.
  expect is_near(saving_of(before, after), 0.5 * 232.5 / 41.0)
  expect is_near(saving_of(after, before), -0.5 * 232.5 / 41.0)
}

test "heat that only one period saw adds nothing to the saving" {
  before = Home { heating: 2.0, cooling: 5.0 }.exact_days(spread(0.0, 35.0, 71))
  expect is_near(saving_of(before, Home { heating: 2.0 }.exact_days(mild_winter)), 0.0)
}

test "each period needs enough days in the shared weather" {
  winter = Home {}.exact_days(mild_winter)
  expect estimate_of(winter, Home {}.exact_days(spread(15.5, 35.5, 41))) is not none
  expect estimate_of(winter, Home {}.exact_days(spread(16.0, 36.0, 41))) is none
  expect estimate_of(winter, Home {}.exact_days(spread(0.0, 20.0, 9))) is none
  expect estimate_of(winter, Home {}.exact_days(spread(21.0, 30.0, 41))) is none
}
