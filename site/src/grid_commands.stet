// What the registrar can do at the cursor. The keys and the inspector's buttons both run these.
import widgets/dialog
import widgets/shortcuts
import ../../src/places
import ./grid_changes { Change }
import ./grid_cursor { Spot }

pub type Command = change(Change) | move | record_stand_in | next_candidate | search | help

pub const commands: List<shortcuts.Command<Command>> = [
  shortcuts.Command { id: Command.change(:give(:chair)), label: "Make them the chair", keys: "c" },
  shortcuts.Command {
    id: Command.change(:give(:interviewer)),
    label: "Make them the subject interviewer",
    keys: "s",
  },
  shortcuts.Command {
    id: Command.change(:give(:observer)),
    label: "Make them the observer",
    keys: "o",
  },
  shortcuts.Command { id: Command.move, label: "Move their place", keys: "m" },
  shortcuts.Command { id: Command.change(:release), label: "Release their place", keys: "x" },
  shortcuts.Command {
    id: Command.next_candidate,
    label: "Go to the next person who could fill a place",
    keys: "n",
  },
  shortcuts.Command { id: Command.search, label: "Find staff", keys: "/" },
  shortcuts.Command { id: Command.help, label: "Show these keys", keys: "?" },
]

pub action record_stand_in(spot: Spot) {
  skip if running

  question = "Did {spot.row.profile.name} sit on {spot.column.sitting.details.name}?"
  detail = "They'll be barred from this group's appeals, and that can't be undone."
  if await dialog.confirm(question, detail: detail, accept: "They sat") {
    await Server.places.record_stand_in(spot.row.id, spot.column.sitting.id)
  }
}
