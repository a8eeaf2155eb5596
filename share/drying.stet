// When a bundle is dry. The server decides by this, and the page uses it to draw the tolerance.
import time { Date }

pub type Grams = Decimal(1)
pub type Weight = Grams where 0.1 <= it <= 100_000.0, "Enter a weight from 0.1 to 100,000 grams."
pub type Tolerance = Grams where 0.0 <= it <= 100.0, "Enter a tolerance from 0 to 100 grams."

pub data Weighing { day: Date, grams: Weight }

// A bundle's weighings, oldest first.
pub type Weighings = List<Weighing> where is_one_a_day_in_order(it)

pub fn is_one_a_day_in_order(weighings: [Weighing]) -> Bool {
  claim result == every i in 1..weighings.size { weighings[i - 1].day < weighings[i].day }

  for i in 1..weighings.size {
    if not (weighings[i - 1].day < weighings[i].day) { return false }
  }

  true
}

// The weighings before `day` all come first, and only the next can be on that day.
proof fn splits_at_day(weighings: [Weighing], day: Date) {
  require every i in 1..weighings.size { weighings[i - 1].day < weighings[i].day }

  spec count = weighings.count(it => it.day < day)
  claim every i in 0..weighings.size { (weighings[i].day < day) == (i < count) }
  claim every i in count + 1..weighings.size { day < weighings[i].day }

  if weighings.size > 0 { splits_at_day(weighings[..weighings.size - 1], day) }
}

// Puts a weighing in its place by date. Returns none if its day already has one.
pub fn with_weighing(weighings: Weighings, added: Weighing) -> Weighings? {
  claim (result is none) == any it in weighings { it.day == added.day }

  // No other weighing is lost, altered or made up.
  claim if result is some(longer) {
    every it: Weighing { longer.has(it) == (it == added or weighings.has(it)) }
  }

  proof splits_at_day(weighings, added.day)
  var all = List<Weighing>()
  all.extend(weighings)
  all.insert(weighings.count(it => it.day < added.day), added)
  Weighings.of(all)
}

pub fn without_day(weighings: Weighings, day: Date) -> Weighings {
  claim every it: Weighing { result.has(it) == (weighings.has(it) and it.day != day) }

  Weighings.of(weighings.filter(it => it.day != day)) else panic("the rest are still in order")
}

pub fn weight_on(weighings: Weighings, day: Date) -> Weight? {
  claim every grams: Weight { (result == grams) == weighings.has(Weighing { day, grams }) }

  proof splits_at_day(weighings, day)
  weighings.first_where(it => it.day == day)?.grams
}

// The last `count` weighings, or all of them if there are fewer.
pub fn latest(weighings: [Weighing], count: Size) -> [Weighing] {
  weighings[max(0, weighings.size - count)..]
}

// The heaviest of the last three weighings less the lightest, or none until there are three.
pub fn spread(weighings: [Weighing]) -> Grams? {
  spec count = weighings.size
  claim (result is none) == (count < 3)
  claim if result is some(apart) {
    every i in count - 3..count {
      every j in count - 3..count {
        weighings[i].grams.units - weighings[j].grams.units <= apart.units
      }
    }
      and any i in count - 3..count {
        any j in count - 3..count {
          weighings[i].grams.units - weighings[j].grams.units == apart.units
        }
      }
  }

  [a, b, c] = latest(weighings, 3) else return none
  heaviest = max(a.grams.units, max(b.grams.units, c.grams.units))
  lightest = min(a.grams.units, min(b.grams.units, c.grams.units))
  Grams.units(heaviest - lightest)
}

pub fn is_dry(weighings: Weighings, tolerance: Tolerance) -> Bool {
  spec count = weighings.size
  claim result
    == (count >= 3 and every i in count - 3..count {
      every j in count - 3..count {
        weighings[i].grams.units - weighings[j].grams.units <= tolerance.units
      }
    })

  // Three weighings under one date never pass a bundle. The dates are those that were entered.
  claim if result {
    weighings[count - 3].day < weighings[count - 2].day
      and weighings[count - 2].day < weighings[count - 1].day
  }

  // Nor is one passed for losing its weight in steps that are each small enough.
  claim if result {
    weighings[count - 3].grams.units - weighings[count - 1].grams.units <= tolerance.units
  }

  spread(weighings) is some(apart) and apart <= tolerance
}

// How far along a bundle is. It's nearly dry if its last two weighings agree, so that the next
// could settle it.
pub table Stage | title: Str {
  unweighed     | "Not weighed"
  drying        | "Drying"
  nearly_dry    | "Nearly dry"
  dry           | "Dry"
}

pub fn stage(weighings: Weighings, tolerance: Tolerance) -> Stage {
  claim (result is :dry) == is_dry(weighings, tolerance)
  claim (result is :unweighed) == weighings.is_empty()

  // It has got at least as far as nearly dry exactly when its last two weighings agree.
  spec count = weighings.size
  claim (result is :nearly_dry or result is :dry)
    == (count >= 2
      and (weighings[count - 2].grams.units - weighings[count - 1].grams.units).abs()
        <= tolerance.units)

  if is_dry(weighings, tolerance) { return :dry }
  match latest(weighings, 2) {
    [] => :unweighed
    [a, b] if (a.grams - b.grams).abs() <= tolerance => :nearly_dry
    else => :drying
  }
}
