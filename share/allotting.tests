import ./cutting { Line, ladderback, rungs_only }

fn used(list: CuttingList, bundles: [(Part, Int)]) -> List<Int> {
  lots = List.filled_by(bundles.size, i => Lot {
    number: i + 1,
    part: bundles[i].0,
    pieces: bundles[i].1,
  })

  allot(list, lots).map(it => it.used)
}

test "a count is taken from the lowest tags first, even if a later bundle would fit exactly" {
  expect used(rungs_only(12), [(:rungs, 8), (:rungs, 10), (:rungs, 4)]) == [8, 4, 0]
  expect used(rungs_only(12), [(:rungs, 12), (:rungs, 1)]) == [12, 0]
  expect used(rungs_only(1), [(:rungs, 999)]) == [1]
  expect used(rungs_only(12), []) == []
}

test "each part is counted apart, wherever its bundles come" {
  expect used(ladderback(), [(:legs, 3), (:rungs, 24), (:slats, 3), (:legs, 2), (:rungs, 1)])
    == [3, 12, 3, 1, 0]
}

test "a part that has no count, or no line, is built in whole" {
  expect used(CuttingList { legs: Line {} }, [(:rungs, 999), (:legs, 9), (:arms, 5), (:rungs, 999)])
    == [999, 9, 5, 999]
}
