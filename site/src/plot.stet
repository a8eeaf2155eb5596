// Where things go on a bundle's chart. Positions are percentages of its width and height, from the
// top left, so that a chart fits any screen without shrinking its words.
import time { Date }
import ../../share/drying { Grams, Tolerance, Weighing }

// A band as tall as the tolerance. It's centered on the last three weighings if they fit in it, and
// otherwise stands on the lightest, where the wood is heading. Its edges are in tenths of a gram.
pub data Band { low: F64, high: F64 }

fn band_around(weighings: [Weighing], tolerance: Tolerance) -> Band? {
  weights = drying.latest(weighings, 3).map(it => F64(it.grams.units))
  (lightest, heaviest, height) = (try weights.min(), try weights.max(), F64(tolerance.units))
  low = lightest - max(0.0, height - (heaviest - lightest)) / 2.0
  Band { low, high: low + height }
}

// `low`, `high` and `step` are in tenths of a gram.
pub type Plot {
  first_day: Date,
  days: Int,
  low: Int,
  high: Int,
  step: Int,
  pub readonly band: Band,
}

// Makes room for the weighings and their band. Returns none if there's nothing to draw.
pub fn Plot.fitting(weighings: [Weighing], tolerance: Tolerance) -> Plot? {
  band = try band_around(weighings, tolerance)
  weights = weighings.map(it => F64(it.grams.units)) + [band.low, band.high]
  lightest = try (try weights.min()).floor().to_int()
  heaviest = try (try weights.max()).ceil().to_int()
  margin = (heaviest - lightest) / 20 + 1
  step = round_step(heaviest - lightest + 2 * margin)
  first_day = (try weighings.first()).day
  Plot {
    first_day,
    days: (try weighings.last()).day.day_number() - first_day.day_number(),
    low: (lightest - margin).floor_div(step) * step,
    high: (heaviest + margin).ceil_div(step) * step,
    step,
    band,
  }
}

// The smallest of 1, 2, 5, 10, 20 and so on that crosses `range` in five steps.
fn round_step(range: Int) -> Int {
  var power = 1
  loop {
    for step in [power, 2 * power, 5 * power] {
      if 5 * step >= range { return step }
    }

    power *= 10
  }
}

pub fn Plot.x(self, day: Date) -> F64 {
  if @days == 0 { return 50.0 }
  100.0 * F64(day.day_number() - @first_day.day_number()) / F64(@days)
}

pub fn Plot.y(self, weight: Grams) -> F64 { @y_of_tenths(F64(weight.units)) }

pub fn Plot.y_of_tenths(self, tenths: F64) -> F64 {
  100.0 * (F64(@high) - tenths) / F64(@high - @low)
}

pub fn Plot.weight_ticks(self) -> List<Grams> {
  List.filled_by((@high - @low) / @step + 1, i => Grams.units(@low + i * @step))
}

// Up to five evenly spaced days.
pub fn Plot.day_ticks(self) -> List<Date> {
  gap = max(1, @days.ceil_div(4))
  List.filled_by(
    @days / gap + 1,
    i => @first_day.plus_days(i * gap) else panic("it's between two dates"),
  )
}

// For a polyline in a box of 100 by 100.
pub fn Plot.points(self, weighings: [Weighing]) -> Text {
  weighings.map(it => "{@x(it.day).to_fixed(1)},{@y(it.grams).to_fixed(1)}").join(" ")
}
