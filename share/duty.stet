// A panel has one place for each of these. `letter` marks it in the grid, and is its key there.
pub table Duty | label: Str            | noun: Str             | letter: Str {
  chair        | "Chair"               | "chair"               | "C"
  interviewer  | "Subject interviewer" | "subject interviewer" | "S"
  observer     | "Observer"            | "observer"            | "O"
}
