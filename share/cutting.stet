// A chair's cutting list, which says how many pieces of each part it needs, and which go in green.
import ./parts { Part }

pub type Count = Int where 1 <= it <= 999, "Enter a count from 1 to 999, or leave it blank."

pub table Moisture | title: Str {
  dry              | "Dry"
  green            | "Green"
}

pub data Line { count: Count? = none, moisture: Moisture = :dry }

// A part that the chair doesn't need has no line.
pub data CuttingList {
  rungs: Line = Line {},
  legs: Line? = none,
  slats: Line? = none,
  spindles: Line? = none,
  arms: Line? = none,
  seat: Line? = none,
} where rungs.moisture is :dry, "Rungs are always dry."

pub fn CuttingList.line(self, part: Part) -> Line? {
  match part {
    :rungs => @rungs
    :legs => @legs
    :slats => @slats
    :spindles => @spindles
    :arms => @arms
    :seat => @seat
  }
}

pub fn CuttingList.is_green(self, part: Part) -> Bool {
  claim result == (@line(part) is some(line) and line.moisture is :green)
  claim if part is :rungs { not result }

  @line(part)?.moisture == :green
}

// The list of a chair that needs rungs and these parts, all dry and with no counts.
pub fn uncounted(parts: [Part]) -> CuttingList {
  claim every part: Part {
    result.line(part) == if part is :rungs or parts.has(part) { some(Line {}) } else { none }
  }

  CuttingList {
    legs: if parts.has(:legs) { Line {} } else { none },
    slats: if parts.has(:slats) { Line {} } else { none },
    spindles: if parts.has(:spindles) { Line {} } else { none },
    arms: if parts.has(:arms) { Line {} } else { none },
    seat: if parts.has(:seat) { Line {} } else { none },
  }
}

// A line of a chair's list, with the pieces that have been claimed for it.
pub data Tally { key part: Part, line: Line, pieces: Int }

// A line with no count needs one piece.
pub fn Tally.is_short(self) -> Bool { @pieces < (@line.count else 1) }

// What a short line lacks, as in "4 rungs". Returns none if it has no count.
pub fn Tally.shortfall(self) -> Text? {
  count: Int = try @line.count
  @part.counted(count - @pieces)
}
