// Which pieces a joining takes. The page words its question from this, and the server acts on it.
import ./cutting { Count, CuttingList }
import ./parts { Part }

// A claimed bundle.
pub data Lot { number: Int, part: Part, pieces: Count }

// How many of a bundle's pieces are built in.
pub data Share { lot: Lot, used: Int } where 0 <= used <= lot.pieces

pub fn Share.is_whole(self) -> Bool { @used == @lot.pieces }

pub fn Share.is_released(self) -> Bool { @used == 0 }

pub fn Share.is_divided(self) -> Bool { 0 < @used < @lot.pieces }

pub fn Share.left_over(self) -> Int { @lot.pieces - @used }

pub spec fn pieces_in(lots: [Lot], part: Part) -> Int {
  lots.sum(it => if it.part == part { it.pieces } else { 0 })
}

pub spec fn pieces_used(shares: [Share], part: Part) -> Int {
  shares.sum(it => if it.lot.part == part { it.used } else { 0 })
}

// A line with a count takes its pieces from the first of `lots`, which are in the order of their
// tags.
pub fn allot(list: CuttingList, lots: [Lot]) -> List<Share> {
  claim result.size == lots.size and every i in 0..lots.size { result[i].lot == lots[i] }
  claim every it in result { list.line(it.lot.part)?.count is not none or it.is_whole() }
  claim every part: Part {
    if list.line(part)?.count is some(count) {
      pieces_used(result, part) == min(count, pieces_in(lots, part))
    }
  }

  // No bundle is cut into while an earlier one of its part has pieces left.
  claim every j in 0..result.size {
    every i in 0..j {
      result[i].lot.part != result[j].lot.part or result[i].is_whole() or result[j].is_released()
    }
  }

  var shares = List<Share>(), taken = Map<Part, Int>()
  for lot in lots {
    so_far = taken.get(lot.part) else 0
    used: Int = match list.line(lot.part)?.count {
      some(count) => min(lot.pieces, count - so_far)
      none => lot.pieces
    }

    taken[lot.part] = so_far + used
    shares.push(Share { lot, used })
  }

  shares
}
