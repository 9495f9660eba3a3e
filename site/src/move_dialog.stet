// Swaps one place for another in a single step, so that a refusal loses nothing.
import calls { Seen }
import widgets/dialog
import widgets/toasts
import ../../share/duty { Duty }
import ../../src/places
import ../../src/sitting { Sitting }
import ./when

pub view MoveDialog(colleague_id: Str, from: Sitting, on.close) {
  live loaded = Server.places.destinations(colleague_id, from.id)
  var refusal = ""

  fn move_to(sitting: Sitting, duty: Duty) {
    await Server.places.move(colleague_id, from.id, Seen.of(sitting), duty) catch error {
      @refusal = error.message
      return
    }

    toasts.show("Moved to {sitting.details.name}, as {duty.noun}.", kind: :success)
    await on.close()
  }

  <dialog.Dialog class="move" aria-label="Move a place" on.close={on.close()}>
    <div class="stack">
      <hgroup>
        <h2>"Move from {from.details.name}"</h2>
        <p>"The original place is only given up once the new one is secured."</p>
      </hgroup>
      if not @refusal.is_empty() { <p class="alert danger" role="alert">{@refusal}</p> }
      if @loaded is some(destinations) {
        if destinations.is_empty() {
          <p class="empty">"No other place is possible at the moment."</p>
        }
        <ul class="list">
          for row, to in destinations key to.sitting.id {
            details = to.sitting.details
            <li>
              <div>{details.name}<small>{when.day_and_hours(details.slot)}</small></div>
              for column, duty in to.duties key duty {
                <button
                  class="small"
                  aria-label="Move to {details.name} as {duty.noun}"
                  autofocus={row == 0 and column == 0}
                  on.click={await move_to(to.sitting, duty)}
                >
                  {duty.label}
                </button>
              }
            </li>
          }
        </ul>
      }
      <div class="row"><button class="end" on.click={on.close()}>"Stay put"</button></div>
    </div>
  </dialog.Dialog>
}
