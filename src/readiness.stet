// When a chair can be joined, and what's holding it up if it can't.
import ../share/cutting { CuttingList, Tally }
import ../share/drying { Tolerance, Weighings }
import ../share/parts { Part }
import ./state { Pieces }

// A bundle that has been claimed for the chair.
pub data Claimed { number: Int, part: Part, pieces: Pieces, weighings: Weighings }

pub fn pieces_of(claimed: [Claimed], part: Part) -> Int {
  claimed.sum(it => if it.part == part { it.pieces } else { 0 })
}

// One for each line of the list.
pub fn tallies(list: CuttingList, claimed: [Claimed]) -> List<Tally> {
  claim every it: Tally {
    result.has(it) == (list.line(it.part) == it.line and it.pieces == pieces_of(claimed, it.part))
  }

  Part.all.filter_map(part => Tally {
    part,
    line: try list.line(part),
    pieces: pieces_of(claimed, part),
  })
}

// The parts that have too few pieces.
pub fn missing_parts(list: CuttingList, claimed: [Claimed]) -> List<Part> {
  claim every part: Part {
    result.has(part)
      == (list.line(part) is some(line) and pieces_of(claimed, part) < (line.count else 1))
  }

  Part.all.filter(part => {
    list.line(part) is some(line)
      and Tally { part, line, pieces: pieces_of(claimed, part) }.is_short()
  })
}

fn is_too_wet(bundle: Claimed, list: CuttingList, tolerance: Tolerance) -> Bool {
  not list.is_green(bundle.part) and not drying.is_dry(bundle.weighings, tolerance)
}

// The number of the bundle that's furthest from dry, or none if all are dry or may go in green.
pub fn holdup(list: CuttingList, claimed: [Claimed], tolerance: Tolerance) -> Int? {
  claim (result is none) == every it in claimed {
    list.is_green(it.part) or drying.is_dry(it.weighings, tolerance)
  }

  // A dry bundle never gets the blame, nor a green part's, nor one that isn't this chair's.
  claim if result is some(number) {
    any it in claimed {
      it.number == number
        and not list.is_green(it.part)
        and not drying.is_dry(it.weighings, tolerance)
    }
  }

  // No other bundle that has to dry is further from dry.
  claim if result is some(number) {
    any named in claimed {
      named.number == number and every other in claimed {
        list.is_green(other.part)
          or drying.is_dry(other.weighings, tolerance)
          or not is_greener(other, named)
      }
    }
  }

  wet = claimed.filter(it => is_too_wet(it, list, tolerance))
  wet.min_by(it => (progress(it.weighings), it.number))?.number
}

// For that claim: the order that NOTES.md gives.
spec fn is_greener(a: Claimed, b: Claimed) -> Bool {
  match (drying.spread(a.weighings), drying.spread(b.weighings)) {
    (some(a_apart), some(b_apart)) =>
      a_apart > b_apart or (a_apart == b_apart and a.number < b.number)
    else => a.weighings.size < b.weighings.size
      or (a.weighings.size == b.weighings.size and a.number < b.number)
  }
}

// Sorts from the greenest to the driest: by weighings until there are three, and then by spread.
fn progress(weighings: Weighings) -> (Int, Int) {
  (min(weighings.size, 3), -(drying.spread(weighings)?.units else 0))
}

pub fn is_ready(list: CuttingList, claimed: [Claimed], tolerance: Tolerance) -> Bool {
  spec has_enough = every part: Part {
    if list.line(part) is some(line) { pieces_of(claimed, part) >= (line.count else 1) }
  }

  spec all_dry = every it in claimed {
    list.is_green(it.part) or drying.is_dry(it.weighings, tolerance)
  }

  claim result == (has_enough and all_dry)

  // An empty chair isn't ready for want of anything wet.
  claim if claimed.is_empty() { not result }

  // No rung was still shrinking when it was last weighed, and nor was any part that isn't green.
  claim if result {
    every it in claimed {
      if it.part is :rungs or not list.is_green(it.part) {
        it.weighings.size >= 3
          and it.weighings[it.weighings.size - 2].grams.units
              - it.weighings[it.weighings.size - 1].grams.units
            <= tolerance.units
      }
    }
  }

  missing_parts(list, claimed).is_empty() and holdup(list, claimed, tolerance) is none
}
