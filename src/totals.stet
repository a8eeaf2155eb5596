// For proofs: lemmas about adding up the pieces of bundles.
import ../share/parts { Part }
import ./readiness { Claimed }
import ./state { State }

// Each entry is a tag's number and an amount.
spec fn is_by_tag(amounts: [(Int, Int)]) -> Bool {
  every j in 0..amounts.size {
    every i in 0..j { amounts[i].0 < amounts[j].0 }
  }
}

// A total by tag comes out the same whichever bundles with nothing to add are left out.
proof fn agree(a: [(Int, Int)], b: [(Int, Int)]) {
  require is_by_tag(a) and is_by_tag(b)
  require every it in a { it.1 == 0 or b.has(it) }
  require every it in b { it.1 == 0 or a.has(it) }
  claim a.sum(it => it.1) == b.sum(it => it.1)
  decreases a.size + b.size

  if a.size > 0 and a[a.size - 1].1 == 0 {
    agree(a[..a.size - 1], b)
  } else if b.size > 0 and b[b.size - 1].1 == 0 {
    agree(a, b[..b.size - 1])
  } else if a.size > 0 and b.size > 0 {
    prove a[a.size - 1] == b[b.size - 1]
    agree(a[..a.size - 1], b[..b.size - 1])
  }
}

// Any list of what each bundle gives a chair, in the order of the tags, adds up to its pieces.
pub proof fn pieces_add_up(db: State, chair_id: Str, part: Part, amounts: [(Int, Int)]) {
  require is_by_tag(amounts)
  require every it in amounts {
    it.1 == 0
      or (db.bundles.row(it.0) is some(bundle) and bundle.pieces_for_chair(chair_id, part) == it.1)
  }

  require every number: Int {
    if db.bundles.row(number) is some(bundle) and bundle.pieces_for_chair(chair_id, part) != 0 {
      amounts.has((number, bundle.pieces_for_chair(chair_id, part)))
    }
  }

  claim db.pieces_for_chair(chair_id, part) == amounts.sum(it => it.1)

  agree(
    db.bundles.entries()
      .map(((number, bundle)) => (number, bundle.pieces_for_chair(chair_id, part))),
    amounts,
  )
}

pub proof fn claimed_pieces_add_up(db: State, chair_id: Str, part: Part, claimed: [Claimed]) {
  require every j in 0..claimed.size {
    every i in 0..j { claimed[i].number < claimed[j].number }
  }

  require every number: Int {
    if db.bundles.row(number)?.chair_id == chair_id {
      any it in claimed { it.number == number }
    }
  }

  require every it in claimed {
    db.bundles.row(it.number) is some(saved)
      and saved.chair_id == chair_id
      and saved.details.part == it.part
      and saved.details.pieces == it.pieces
  }

  claim db.pieces_for_chair(chair_id, part)
    == claimed.sum(it => if it.part == part { it.pieces } else { 0 })

  pieces_add_up(
    db,
    chair_id,
    part,
    claimed.map(it => (it.number, if it.part == part { it.pieces } else { 0 })),
  )
}
