// Scenes start on Monday 2027-03-01, just after 09:00.
pub fn slot(day: Str, from: Str, to: Str) -> Slot {
  Slot {
    day: time.Date.parse(day) else never,
    from: time.TimeOfDay.parse(from) else never,
    to: time.TimeOfDay.parse(to) else never,
  }
}

test "nine o'clock is an hour earlier in summer, and reads back as nine" {
  (winter, summer) = (slot("2027-03-26", "09:00", "10:00"), slot("2027-03-29", "09:00", "10:00"))
  expect span_of(winter).starts == time.parse("2027-03-26T09:00:00Z")
  expect span_of(summer).starts == time.parse("2027-03-29T08:00:00Z")
  expect slot_of(span_of(summer)) == summer
}

expect span_of(slot("2027-03-02", "10:00", "10:00")) fails _
expect span_of(slot("2027-03-28", "01:30", "10:00")) fails _
