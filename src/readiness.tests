import ../share/cutting { Line, uncounted }
import ../share/drying { daily, Weight }

fn rungs(number: Int, weights: [Weight]) -> Claimed {
  Claimed { number, part: :rungs, pieces: 8, weighings: daily(weights) }
}

fn dry(part: Part) -> Claimed {
  Claimed { number: 9, part, pieces: 8, weighings: daily([700.0, 700.0, 700.0]) }
}

test "a chair needs rungs, and each part that was chosen" {
  expect missing_parts(uncounted([:slats, :legs, :slats]), []) == [:rungs, :legs, :slats]
  expect not is_ready(uncounted([:legs]), [dry(each(:legs, :rungs))], 2.0)
  expect is_ready(uncounted([:legs]), [dry(:legs), dry(:rungs)], 2.0)
}

test "a line with a count needs that many pieces of its own part" {
  claimed = [dry(:rungs), dry(:legs), dry(:rungs)]
  expect is_ready(CuttingList { rungs: Line { count: each(1, 16) } }, claimed, 2.0)
  expect not is_ready(CuttingList { rungs: Line { count: 17 } }, claimed, 2.0)
}

test "a wet bundle holds a chair up even if it's a spare" {
  spare = Claimed { number: 1, part: each(:rungs, :arms), pieces: 1, weighings: daily([700.0]) }
  expect not is_ready(uncounted([]), [dry(:rungs), spare], 2.0)
}

test "the holdup is the bundle furthest from dry, wherever it's listed" {
  greenest_first = [
    rungs(6, []),
    rungs(5, [700.0]),
    rungs(4, [700.0, 700.0]),
    rungs(3, [990.0, 800.0, 750.0, 700.0]),
    rungs(1, [705.0, 701.0, 700.0]),
    rungs(2, [705.0, 701.0, 700.0]),  // This ties with the one before.
    dry(:rungs),
  ]
  claimed = greenest_first[each(0..6)..]
  expect holdup(CuttingList {}, claimed, 2.0) == claimed[0].number
  expect holdup(CuttingList {}, claimed.reversed(), 2.0) == claimed[0].number
}
