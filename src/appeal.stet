// A child's appeal, with its hearing.
import ./colleague { Name }
import ./span { Span }

// `panel_id` is the panel that interviewed the child.
pub data Appeal { panel_id: Int, room: Name, span: Span }

pub fn Appeal.has_begun(self, now: Moment) -> Bool { now >= @span.starts }
