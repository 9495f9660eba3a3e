// What the registrar can do at the cursor. The keys and the inspector's buttons both run these.
import calls { Seen }
import widgets/dialog
import widgets/shortcuts
import widgets/toasts
import ../../share/duty { Duty }
import ../../share/standing { Standing }
import ../../src/grid
import ../../src/places
import ../../src/sitting { Sitting }
import ./grid_cursor { Cursor, Spot }

pub type Command = give(Duty) | release | move | record_stand_in | next_candidate | search | help

pub const commands: List<shortcuts.Command<Command>> = [
  shortcuts.Command { id: Command.give(:chair), label: "Make them the chair", keys: "c" },
  shortcuts.Command {
    id: Command.give(:interviewer),
    label: "Make them the subject interviewer",
    keys: "s",
  },
  shortcuts.Command { id: Command.give(:observer), label: "Make them the observer", keys: "o" },
  shortcuts.Command { id: Command.move, label: "Move their place", keys: "m" },
  shortcuts.Command { id: Command.release, label: "Release their place", keys: "x" },
  shortcuts.Command {
    id: Command.next_candidate,
    label: "Go to the next person who could fill a place",
    keys: "n",
  },
  shortcuts.Command { id: Command.search, label: "Find staff", keys: "/" },
  shortcuts.Command { id: Command.help, label: "Show these keys", keys: "?" },
]

fn as_shown(spot: Spot) -> Seen<Sitting> {
  // allow(unchecked-edit): the grid is live, and it's the registrar herself who changes the panels.
  Seen.of(spot.column.sitting)
}

pub type Change = give(Duty) | release | put_back(Duty)

// The cell of each change that hasn't been answered, oldest first.
var unanswered: List<Cursor> = []

// Changes are made in the order that they're asked for, each as if she had waited for the last.
pub fn ask_for(change: Change, spot: Spot) {
  cell = Cursor(spot.row, spot.column)
  is_outdated = @unanswered.has(cell)
  @unanswered.push(cell)
  make_in_turn(change, spot, is_outdated)
}

// The grid may be out of date, so this asks even if it shows an obstacle. The server decides, and
// its refusal is shown.
action make_in_turn(change: Change, spot: Spot, is_outdated: Bool) {
  queue if running

  on_exit(() => @unanswered.remove(0))
  (id, panel_id) = (spot.row.id, spot.column.sitting.id)
  {
    standing = if is_outdated { await present_standing(spot) } else { some(spot.cell.standing) }
    match (change, standing) {
      (:give(duty), some(:placed(held))) => if duty != held {
        await Server.places.move(id, panel_id, as_shown(spot), duty)
      }
      (:give(duty) | :put_back(duty), _) => await Server.places.sign_up(id, as_shown(spot), duty)
      (:release, some(:placed(held))) => {
        await Server.places.give_up(id, panel_id)
        offer_undo(spot, held)
      }
      (:release, _) => {}
    }
  } catch refusal {
    toasts.show(refusal.message, kind: :error)
  }
}

// This asks the server, since she may have left the grid by now, and then it isn't refreshed.
fn present_standing(spot: Spot) -> Standing? {
  whole = await Server.grid.whole()
  row = try whole.rows.first_where(row => row.id == spot.row.id)
  row.cells[try whole.columns.find_where(it => it.sitting.id == spot.column.sitting.id)].standing
}

action offer_undo(spot: Spot, duty: Duty) {
  overlap if running

  news = "{spot.row.profile.name} is off {spot.column.sitting.details.name}."
  if await toasts.show_with_button(news, "Undo") { ask_for(:put_back(duty), spot) }
}

pub action record_stand_in(spot: Spot) {
  skip if running

  question = "Did {spot.row.profile.name} sit on {spot.column.sitting.details.name}?"
  detail = "They'll be barred from this group's appeals, and that can't be undone."
  if await dialog.confirm(question, detail: detail, accept: "They sat") {
    await Server.places.record_stand_in(spot.row.id, spot.column.sitting.id)
  }
}
