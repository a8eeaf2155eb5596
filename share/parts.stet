// The parts of a chair. A bundle holds one kind.
pub table Part | title: Str | singular: Str | plural: Str {
  rungs        | "Rungs"    | "rung"        | "rungs"
  legs         | "Legs"     | "leg"         | "legs"
  slats        | "Slats"    | "slat"        | "slats"
  spindles     | "Spindles" | "spindle"     | "spindles"
  arms         | "Arms"     | "arm"         | "arms"
  seat         | "Seat"     | "seat"        | "seats"
}

pub fn Part.counted(self, pieces: Int) -> Text { pieces.with_noun(@singular, @plural) }

expect Part.legs.counted(1) == "1 leg" and Part.seat.counted(2) == "2 seats"
