// For proofs: a total by tag comes out the same whichever bundles with nothing to add are left out.

// Each entry is a tag's number and an amount.
pub spec fn is_by_tag(amounts: [(Int, Int)]) -> Bool {
  every j in 0..amounts.size {
    every i in 0..j { amounts[i].0 < amounts[j].0 }
  }
}

pub proof fn agree(a: [(Int, Int)], b: [(Int, Int)]) {
  require is_by_tag(a) and is_by_tag(b)
  require every it in a { it.1 == 0 or b.has(it) }
  require every it in b { it.1 == 0 or a.has(it) }
  claim a.sum(it => it.1) == b.sum(it => it.1)
  decreases a.size + b.size

  if a.size > 0 and a[a.size - 1].1 == 0 {
    agree(a[..a.size - 1], b)
  } else if b.size > 0 and b[b.size - 1].1 == 0 {
    agree(a, b[..b.size - 1])
  } else if a.size > 0 and b.size > 0 {
    prove a[a.size - 1] == b[b.size - 1]
    agree(a[..a.size - 1], b[..b.size - 1])
  }
}
