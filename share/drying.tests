pub fn february(day: Int) -> Date { Date.of(2027, 2, day) else panic("February has no such day") }

// Weighings on February 1, 2, 3 and so on.
pub fn daily(weights: [Weight]) -> Weighings {
  var all = List<Weighing>()
  for i, grams in weights { all.push(Weighing { day: february(i + 1), grams }) }
  Weighings.of(all) else panic("the days are in order")
}

test "it takes three weighings to be dry, however well two agree" {
  expect stage(daily([]), 2.0) == :unweighed
  expect stage(daily([700.0]), 2.0) == :drying
  expect stage(daily([700.0, 700.0]), 2.0) == :nearly_dry
  expect stage(daily([700.0, 700.0, 700.0]), 0.0) == :dry
}

test "exactly the tolerance is within it, and a tenth more isn't" {
  expect stage(daily([702.0, 701.0, 700.0]), 2.0) == :dry
  expect stage(daily([702.1, 701.0, 700.0]), 2.0) == :nearly_dry
  expect stage(daily([710.0, 702.0, 700.0]), 2.0) == :nearly_dry
  expect stage(daily([710.0, 702.1, 700.0]), 2.0) == :drying
}

test "the middle weighing counts, and so does a gain" {
  expect stage(daily([700.0, each(705.0, 695.0), 700.0]), 2.0) == :drying
  expect stage(daily([700.0, 700.0, 700.0, 703.0]), 2.0) == :drying
}

test "only the last three count" {
  expect spread(daily([950.0, 800.0, 701.5, 700.0, 700.4])) == some(1.5)
  expect spread(daily([950.0, 800.0])) is none
}

test "weighings end up one a day in date order, however they're entered" (days: List<u8>) {
  var weighings = daily([]), entered = List<Date>()
  for number in days {
    day = february(Int(number) % 28 + 1)
    longer = with_weighing(weighings, Weighing { day, grams: 700.0 })
    expect (longer is none) == entered.has(day)
    weighings = longer else continue
    entered.push(day)
  }

  expect weighings.map(it => it.day) == entered.sorted()
}

test "weighings that are out of order or share a day can't be saved" {
  first = Weighing { day: february(5), grams: 700.0 }
  expect Weighings.of([first, Weighing { day: february(each(4, 5)), grams: 700.0 }]) is none
}
