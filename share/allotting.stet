// Which pieces a joining takes. The page words its question from this, and the server acts on it.
import ./cutting { Count, CuttingList }
import ./parts { Part }

// A claimed bundle.
pub data Lot { number: Int, part: Part, pieces: Count }

// How many of a bundle's pieces are built in.
pub data Share { lot: Lot, used: Int } where 0 <= used <= lot.pieces

pub fn Share.is_whole(self) -> Bool { @used == @lot.pieces }

pub fn Share.is_released(self) -> Bool { @used == 0 }

pub fn Share.is_divided(self) -> Bool { 0 < @used < @lot.pieces }

pub fn Share.left_over(self) -> Int { @lot.pieces - @used }

pub spec fn pieces_in(lots: [Lot], part: Part) -> Int {
  lots.sum(it => if it.part == part { it.pieces } else { 0 })
}

pub spec fn pieces_used(shares: [Share], part: Part) -> Int {
  shares.sum(it => if it.lot.part == part { it.used } else { 0 })
}

// How many of a part's claimed pieces the list takes.
pub spec fn wanted(list: CuttingList, part: Part, claimed: Int) -> Int {
  if list.line(part)?.count is some(count) { min(count, claimed) } else { claimed }
}

// No bundle is cut into while an earlier one of its part has pieces left.
pub spec fn is_lowest_first(shares: [Share]) -> Bool {
  every j in 0..shares.size {
    every i in 0..j {
      shares[i].lot.part != shares[j].lot.part or shares[i].is_whole() or shares[j].used == 0
    }
  }
}

// A line with a count takes its pieces from the first of `lots`, which are in the order of their
// tags.
pub fn allot(list: CuttingList, lots: [Lot]) -> List<Share> {
  claim result.size == lots.size and every i in 0..lots.size { result[i].lot == lots[i] }
  claim every it in result { list.line(it.lot.part)?.count is not none or it.is_whole() }
  claim every part: Part {
    pieces_used(result, part) == wanted(list, part, pieces_in(lots, part))
  }

  claim is_lowest_first(result)

  var shares = List<Share>(), taken = Map<Part, Int>()
  for at, lot in lots {
    invariant every part: Part { (taken.get(part) else 0) == pieces_used(shares, part) }
    invariant every part: Part {
      pieces_used(shares, part) == wanted(list, part, pieces_in(lots[..at], part))
    }

    invariant every it in shares {
      it.is_whole() or list.line(it.lot.part)?.count == some(taken.get(it.lot.part) else 0)
    }

    invariant is_lowest_first(shares)

    so_far = taken.get(lot.part) else 0
    used: Int = match list.line(lot.part)?.count {
      some(count) => min(lot.pieces, count - so_far)
      none => lot.pieces
    }

    taken[lot.part] = so_far + used
    shares.push(Share { lot, used })
  }

  shares
}
