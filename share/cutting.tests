pub fn rungs_only(count: Count) -> CuttingList { CuttingList { rungs: Line { count } } }

// With no count, whatever rungs are claimed will do.
pub const any_rungs = CuttingList {}

// The list that the form for a new chair starts with.
pub fn ladderback(legs: Moisture = :green) -> CuttingList {
  CuttingList {
    ..rungs_only(12),
    legs: Line { count: 4, moisture: legs },
    slats: Line { count: 3 },
  }
}

pub const green = Line { moisture: :green }

test "each part has its own line" {
  part = Part.all[each(0..6)]
  expect Part.all.all(
    it => (uncounted([part]).line(it) is not none) == (it == part or it is :rungs)
  )
}
