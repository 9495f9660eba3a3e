// A panel as the page is shown it, apart from its people.
import ../share/subject { Subject }
import ./colleague { Name }
import ./panel { Panel }
import ./school_time { Slot }

pub data Details { name: Name, subject: Subject, room: Name, slot: Slot }

// The page passes this back when someone asks for a place, so that nobody is signed up for a time
// that they weren't shown.
pub data Sitting { key id: Int, details: Details }

pub fn Sitting.new(id: Int, panel: Panel) -> Sitting {
  slot = school_time.slot_of(panel.span)
  Sitting {
    id,
    details: Details { name: panel.name, subject: panel.subject, room: panel.room, slot },
  }
}
