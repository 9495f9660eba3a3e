// Times as the school's own clocks show them, wherever the reader or the server may be.
import calls
import time
import tzdata
import zone
import ./span { Span }

const school_zone: zone.Zone = tzdata.load("Europe/London") else panic("that zone is built in")

pub data Slot { day: time.Date, from: time.TimeOfDay, to: time.TimeOfDay }

pub fn today(now: Moment) -> time.Date { school_zone.to_local(now).date }

pub fn slot_of(span: Span) -> Slot {
  (start, end) = (school_zone.to_local(span.starts), school_zone.to_local(span.ends))
  Slot { day: start.date, from: start.time, to: end.time }
}

pub fn span_of(slot: Slot) -> Span {
  (starts, ends) = (moment_at(slot.day, slot.from), moment_at(slot.day, slot.to))
  if starts >= ends { fail calls.invalid("The end has to be after the start.") }
  Span { starts, ends }
}

fn moment_at(date: time.Date, of_day: time.TimeOfDay) -> Moment {
  match school_zone.to_moment(zone.LocalTime { date, time: of_day }) {
    :unique(moment) | :ambiguous(moment, _) => moment
    :skipped(_, _) => fail calls.invalid("The clocks go forward then, so there's no such time.")
  }
}
