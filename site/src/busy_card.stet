// A teacher's busy times, and the dialog that adds one.
import editing { Draft }
import icons { Icon }
import widgets/dialog
import ../../src/busy_times
import ../../src/school_time { Slot }
import ./when { SlotFields }

pub view BusyCard() {
  live slots = Server.busy_times.list()
  var is_adding = false

  <div class="card stack busy-times">
    <div class="row">
      <h2>"Busy times"</h2>
      <button class="small end" aria-label="Add a busy time" on.click={@is_adding = true}>
        "Add"
      </button>
    </div>
    if @slots is some(slots) and not slots.is_empty() {
      <ul class="list" tabindex="-1">
        for slot in slots key "{slot.day} {slot.from} {slot.to}" {
          text = when.day_and_hours(slot)
          <li>
            <div>{text}</div>
            <button
              class="ghost icon small"
              aria-label="Remove {text}"
              on.click={await Server.busy_times.remove(slot)}
            >
              <Icon name={icons.x}/>
            </button>
          </li>
        }
      </ul>
    } else {
      <p class="muted">"Mark any time when you can't sit, and you won't be put on a panel then."</p>
    }
    if @is_adding { <BusyDialog on.close={@is_adding = false}/> }
  </div>
}

view BusyDialog(on.close) {
  var draft = Draft<Slot>.blank()

  <dialog.Dialog aria-label="When are you busy?" on.close={on.close()}>
    <form
      edits={edit @draft}
      key={"busy-time"}
      on.submit={
        await Server.busy_times.add(form)
        on.close()
      }
    >
      <h2>"When are you busy?"</h2>
      <SlotFields slot={edit @draft}/>
      <footer>
        <button type="button" on.click={on.close()}>"Cancel"</button>
        <button class="primary">"Mark as busy"</button>
      </footer>
    </form>
  </dialog.Dialog>
}
