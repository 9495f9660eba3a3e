// The small drawings that the teachers' screens and the registrar's grid share.
import ../../share/duty { Duty }

// A place's letter, which is solid once someone holds it.
pub view DutyMark(duty: Duty, is_filled: Bool = true, ...span) {
  <span class="duty duty-{duty.name}" class.unfilled={not is_filled} ...>{duty.letter}</span>
}

// A bar with a segment for each place that someone may hold.
pub view LoadBar(load: Int, cap: Int) {
  <span class="load-bar" class.at-cap={load >= cap} aria-hidden="true">
    for place in 0..cap { <i class.used={place < load}></i> }
  </span>
}
