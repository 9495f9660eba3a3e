// Swaps one place for another in a single step, so that a refusal loses nothing.
import calls { Seen }
import widgets/dialog
import widgets/toasts
import ../../share/duty { Duty }
import ../../src/places { Destination }
import ../../src/sitting { Sitting }
import ./when

pub view MoveDialog(colleague_id: Str, from: Sitting, on.close) {
  live loaded = Server.places.destinations(colleague_id, from.id)
  var refusal = ""

  fn move_to(seen: Seen<Sitting>, duty: Duty) {
    await Server.places.move(colleague_id, from.id, seen, duty) catch error {
      @refusal = error.message
      return
    }

    toasts.show("Moved to {seen.value.details.name}, as {duty.noun}.", kind: :success)
    await on.close()
  }

  <dialog.Dialog class="move" aria-label="Move a place" on.close={on.close()}>
    <div class="stack">
      <hgroup>
        <h2>"Move from {from.details.name}"</h2>
        <p>"The original place is only given up once the new one is secured."</p>
      </hgroup>
      if not @refusal.is_empty() { <p class="alert danger" role="alert">{@refusal}</p> }
      if @loaded is some(destinations) {
        if destinations.is_empty() {
          <p class="empty">"No other place is possible at the moment."</p>
        }
        <ul class="list">
          for row, to in destinations key to.sitting.id {
            <DestinationRow
              to={to}
              is_first={row == 0}
              on.choose={await move_to(value.0, value.1)}
            />
          }
        </ul>
      }
      <div class="row"><button class="end" on.click={on.close()}>"Stay put"</button></div>
    </div>
  </dialog.Dialog>
}

view DestinationRow(to: Destination, is_first: Bool, on.choose: (Seen<Sitting>, Duty)) {
  live details = to.sitting.details
  live decision = calls.deciding_on(to.sitting)

  <li>
    <div>{@details.name}<small>{when.day_and_hours(@details.slot)}</small></div>
    for i, duty in to.duties key duty {
      <button
        class="small"
        aria-label="Move to {@details.name} as {duty.noun}"
        autofocus={is_first and i == 0}
        on.click={await on.choose((@decision.seen, duty))}
      >
        {duty.label}
      </button>
    }
  </li>
}
