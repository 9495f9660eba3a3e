// An appeal's hearing has these two seats.
pub table AppealSeat | label: Str  | noun: Str {
  chair              | "Chair"     | "chair"
  colleague          | "Colleague" | "colleague"
}
