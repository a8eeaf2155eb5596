pub fn rungs_only(count: Count) -> CuttingList { CuttingList { rungs: Line { count } } }

test "each part has its own line" {
  part = Part.all[each(0..6)]
  expect Part.all.all(
    it => (uncounted([part]).line(it) is not none) == (it == part or it is :rungs)
  )
}
