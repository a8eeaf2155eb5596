import ../../share/drying { daily, Weight }

test "the last three lie in the band just when the bundle is dry" (
  a: u8,
  b: u8,
  c: u8,
  allowed: u8,
) {
  tolerance = Tolerance.of(Grams.units(allowed)) else panic("it's under 26 g")
  weighings = daily(
    [a, b, c].map(it => Weight.of(Grams.units(7000 + Int(it))) else panic("it's about 700 g"))
  )
  plot = Plot.fitting(weighings, tolerance) else panic("there are weighings")
  (top, bottom) = (plot.y_of_tenths(plot.band.high), plot.y_of_tenths(plot.band.low))
  expect weighings.all(it => top <= plot.y(it.grams) <= bottom)
    == drying.is_dry(weighings, tolerance)
  expect 0.0 < top and bottom < 100.0
}

test "every weighing is inside the chart" (
  first: Weight,
  more: List<Weight>,
  tolerance: Tolerance,
) {
  weighings = daily([first] + more[..min(more.size, 27)])
  plot = Plot.fitting(weighings, tolerance) else panic("there are weighings")
  expect weighings.all(it => 0.0 <= plot.x(it.day) <= 100.0 and 0.0 < plot.y(it.grams) < 100.0)
  expect 2 <= plot.weight_ticks().size <= 7 and 1 <= plot.day_ticks().size <= 5
}

expect Plot.fitting(daily([]), 2.0) is none
