// Days and times, which are always the school's own.
import editing { Draft }
import locale
import time
import ../../src/school_time { Slot }
import ./layout { Field }

pub fn short_day(day: time.Date) -> Text {
  "{locale.date(day, :short_weekday)} {day.day} {locale.date(day, :short_month)}"
}

pub fn long_day(day: time.Date) -> Text {
  "{locale.date(day, :weekday)} {day.day} {locale.date(day, :month)}"
}

pub fn clock(at: time.TimeOfDay) -> Text { "{at.hour.zero_pad(2)}:{at.minute.zero_pad(2)}" }

pub fn hours(slot: Slot) -> Text { "{clock(slot.from)}–{clock(slot.to)}" }

pub fn day_and_hours(slot: Slot) -> Text { "{short_day(slot.day)}, {hours(slot)}" }

pub view SlotFields(edit slot: Draft<Slot>) {
  <Field label="Day" type="date" value={edit @slot.day} required/>
  <div class="field-row">
    <Field label="From" type="time" value={edit @slot.from} required/>
    <Field label="Until" type="time" value={edit @slot.to} required/>
  </div>
}
