// The parts of a chair. A bundle holds one kind.
pub table Part | title: Str {
  rungs        | "Rungs"
  legs         | "Legs"
  slats        | "Slats"
  spindles     | "Spindles"
  arms         | "Arms"
  seat         | "Seat"
}
