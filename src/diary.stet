// Whether someone is free. Four things take up their time: a place, a seat, a busy time and
// standing in. The first three are their *bookings*, which the rules keep from overlapping. A
// stand-in is recorded whatever else they had on, so standing in stops a booking from being given
// or moved to that time, but costs nobody one that they have.
part of state

// The panel or the hearing that's being asked about, which mustn't clash with itself.
pub type Meeting = panel(Int) | hearing(Int)

// Why someone isn't free to be given a place or a seat at this time, or to have one moved to it.
pub fn State.engagement(self, id: Str, span: Span, apart_from: Meeting? = none) -> Obstacle? {
  claim if apart_from is none and @colleagues.row(id) is some(person) {
    (result is none) == @is_free(id, person, span)
  }

  claim if apart_from is some(:panel(panel_id)) and result is none {
    @has_no_other_booking(id, panel_id, span)
  }

  if @has_place_during(id, span, apart_from: apart_from) { return :clash }
  if @stands_in_during(id, span, apart_from: apart_from) { return :standing_in }
  if @has_seat_during(id, span, apart_from: apart_from) { return :hearing }
  if @is_busy_during(id, span) { :busy } else { none }
}

// The same question, leaving out standing in. It suits what someone has already.
pub fn State.is_booked(self, id: Str, span: Span, apart_from: Meeting? = none) -> Bool {
  claim if apart_from is some(:hearing(child_id)) {
    result != @has_only_this_hearing(id, child_id, span)
  }

  @has_place_during(id, span, apart_from: apart_from)
    or @has_seat_during(id, span, apart_from: apart_from)
    or @is_busy_during(id, span)
}

// For the rule on places. It leaves out seats too, since the rule on seats covers a seat over a
// place.
fn State.is_double_booked(self, id: Str, panel_id: Int, panel: Panel) -> Bool {
  claim result != @has_nothing_else_on(id, panel_id, panel)

  panel.has_holder_twice(id)
    or @has_place_during(id, panel.span, apart_from: :panel(panel_id))
    or @is_busy_during(id, panel.span)
}

// ## Each kind by itself

pub fn State.has_place_during(self, id: Str, span: Span, apart_from: Meeting? = none) -> Bool {
  claim if apart_from is not some(:panel(_)) { result != @sits_nowhere_during(id, span) }

  @panels_of(id).any(panel_id => @panel_overlaps(panel_id, span, apart_from))
}

fn State.stands_in_during(self, id: Str, span: Span, apart_from: Meeting? = none) -> Bool {
  claim if apart_from is not some(:panel(_)) { result != @stands_in_nowhere_during(id, span) }

  panel_ids = @panels.all_with_key(it => it.stand_in, id).keys()
  panel_ids.any(panel_id => @panel_overlaps(panel_id, span, apart_from))
}

fn State.panel_overlaps(self, panel_id: Int, span: Span, apart_from: Meeting?) -> Bool {
  apart_from != :panel(panel_id)
    and @panels.read(panel_id, panel => panel.span.overlaps(span)) == true
}

pub fn State.has_seat_during(self, id: Str, span: Span, apart_from: Meeting? = none) -> Bool {
  claim if apart_from is not some(:hearing(_)) { result != @hears_nothing_during(id, span) }

  @appeals_of(id).any(child_id => {
    apart_from != :hearing(child_id)
      and @appeals.read(child_id, appeal => appeal.span.overlaps(span)) == true
  })
}

fn State.is_busy_during(self, id: Str, span: Span) -> Bool {
  @colleagues.read(id, person => person.busy.any(busy => busy.overlaps(span))) == true
}
