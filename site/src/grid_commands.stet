// What the registrar can do at the cursor. The keys and the inspector's buttons both run these.
import calls { Seen }
import widgets/dialog
import widgets/shortcuts
import widgets/toasts
import ../../share/duty { Duty }
import ../../src/places
import ../../src/sitting { Sitting }
import ./grid_cursor { Spot }

pub type Command = seat(Duty) | release | move | record_stand_in | next_candidate | search | help

pub const commands: List<shortcuts.Command<Command>> = [
  shortcuts.Command { id: Command.seat(:chair), label: "Make them the chair", keys: "c" },
  shortcuts.Command {
    id: Command.seat(:interviewer),
    label: "Make them the subject interviewer",
    keys: "s",
  },
  shortcuts.Command { id: Command.seat(:observer), label: "Make them the observer", keys: "o" },
  shortcuts.Command { id: Command.move, label: "Move their place", keys: "m" },
  shortcuts.Command { id: Command.release, label: "Release their place", keys: "x" },
  shortcuts.Command {
    id: Command.next_candidate,
    label: "Go to the next person who could fill a place",
    keys: "n",
  },
  shortcuts.Command { id: Command.search, label: "Find staff", keys: "/" },
  shortcuts.Command { id: Command.help, label: "Show these keys", keys: "?" },
]

fn as_shown(spot: Spot) -> Seen<Sitting> {
  // allow(unchecked-edit): the grid is live, and it's the registrar herself who changes the panels.
  Seen.of(spot.column.sitting)
}

// The grid may be out of date, so this asks even if it shows an obstacle. The server decides, and
// its refusal is shown.
pub action seat(spot: Spot, duty: Duty) {
  queue if running

  (id, sitting) = (spot.row.id, spot.column.sitting)
  if spot.cell.standing == :seated(duty) { return }
  {
    if spot.cell.standing is :seated(_) {
      await Server.places.move(id, sitting.id, as_shown(spot), duty)
    } else {
      await Server.places.sign_up(id, as_shown(spot), duty)
    }
  } catch refusal {
    toasts.show(refusal.message, kind: :error)
  }
}

pub action release(spot: Spot) {
  overlap if running

  :seated(duty) = spot.cell.standing else return
  (id, sitting) = (spot.row.id, spot.column.sitting)
  {
    await Server.places.give_up(id, sitting.id)
    if await toasts.show_with_button(
      "{spot.row.profile.name} is off {sitting.details.name}.",
      "Undo",
    ) {
      await Server.places.sign_up(id, as_shown(spot), duty)
    }
  } catch refusal {
    toasts.show(refusal.message, kind: :error)
  }
}

pub action record_stand_in(spot: Spot) {
  skip if running

  question = "Did {spot.row.profile.name} sit on {spot.column.sitting.details.name}?"
  detail = "They'll be barred from this group's appeals, and that can't be undone."
  if await dialog.confirm(question, detail: detail, accept: "They sat") {
    await Server.places.record_stand_in(spot.row.id, spot.column.sitting.id)
  }
}
