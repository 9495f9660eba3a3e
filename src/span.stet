// A stretch of time, which includes its start but not its end.
import calls

pub data Span { starts: Moment, ends: Moment } where starts < ends

pub fn Span.overlaps(self, other: Span) -> Bool {
  claim result == (max(@starts, other.starts) < min(@ends, other.ends))

  @starts < other.ends and other.starts < @ends
}

pub fn Span.check_is_coming(self, now: Moment) {
  if @starts <= now { fail calls.invalid("That time has already passed.") }
}
