// Giving and releasing places from the grid. The registrar's keys can outrun the server, so these
// changes are made one at a time, in the order pressed, each as if she had waited for the last.
import calls { Seen }
import widgets/toasts
import ../../share/duty { Duty }
import ../../share/standing { Standing }
import ../../src/grid
import ../../src/places
import ../../src/sitting { Sitting }
import ./grid_cursor { Cursor, Spot }

// `put_back` is Undo, which signs them up whatever the cell shows.
pub type Change = give(Duty) | release | put_back(Duty)

// What a change does depends on the place that the person holds. The grid showed that when the key
// was pressed, unless an earlier change to the same cell was still waiting. Only then is the grid
// fetched again, once this change's turn has come.
type Basis = as_shown | fetched_again

// The cell of each change that's waiting or being made, oldest first.
var waiting_cells: List<Cursor> = []

pub fn ask_for(change: Change, spot: Spot) {
  cell = Cursor(spot.row, spot.column)
  basis: Basis = if @waiting_cells.has(cell) { :fetched_again } else { :as_shown }
  @waiting_cells.push(cell)
  make_in_turn(change, spot, basis)
}

action make_in_turn(change: Change, spot: Spot, basis: Basis) {
  queue if running

  on_exit(() => @waiting_cells.remove(0))
  {
    standing = match basis {
      :as_shown => some(spot.cell.standing)
      :fetched_again => await fetch_standing(spot)
    }

    await make(change, spot, standing)
  } catch refusal {
    toasts.show(refusal.message, kind: :error)
  }
}

// She may have left the grid by now, and then its own query isn't refreshed.
fn fetch_standing(spot: Spot) -> Standing? {
  whole = await Server.grid.whole()
  row = try whole.rows.first_where(row => row.id == spot.row.id)
  row.cells[try whole.columns.find_where(it => it.sitting.id == spot.column.sitting.id)].standing
}

// This asks even if the grid shows an obstacle, which may have gone. The server decides.
fn make(change: Change, spot: Spot, standing: Standing?) {
  (id, panel_id) = (spot.row.id, spot.column.sitting.id)
  match (change, standing) {
    (:give(duty), some(:placed(held))) => if duty != held {
      await Server.places.move(id, panel_id, seen_sitting(spot), duty)
    }
    (:give(duty) | :put_back(duty), _) => await Server.places.sign_up(id, seen_sitting(spot), duty)
    (:release, some(:placed(held))) => {
      await Server.places.give_up(id, panel_id)
      offer_undo(spot, held)
    }
    (:release, _) => {}
  }
}

fn seen_sitting(spot: Spot) -> Seen<Sitting> {
  // allow(unchecked-edit): the grid is live, and it's the registrar herself who changes the panels.
  Seen.of(spot.column.sitting)
}

action offer_undo(spot: Spot, duty: Duty) {
  overlap if running

  news = "{spot.row.profile.name} is off {spot.column.sitting.details.name}."
  if await toasts.show_with_button(news, "Undo") { ask_for(:put_back(duty), spot) }
}
