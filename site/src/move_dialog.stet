// Swaps one place for another in a single step, so that a refusal loses nothing.
import calls { Seen }
import widgets/dialog
import widgets/toasts
import ../../share/duty { Duty }
import ../../src/places { Destination }
import ../../src/sitting { Sitting }
import ./when

data Choice { to: Sitting, duty: Duty }

pub view MoveDialog(colleague_id: Str, from: Sitting, on.close) {
  live loaded = Server.places.destinations(colleague_id, from.id)
  var refusal = ""
  var focused: Choice? = none

  task report_loss {
    restart on @loaded

    if @focused is some(choice) and has_gone(choice) {
      place = "{choice.duty.noun} on {choice.to.details.name}"
      @refusal = "The place as {place} has gone, so nothing has been moved."
      @focused = none
    }
  }

  fn has_gone(choice: Choice) -> Bool {
    @loaded?.any(it => it.sitting.id == choice.to.id and it.duties.has(choice.duty)) == false
  }

  fn move_to(seen: Seen<Sitting>, duty: Duty) {
    // If the place goes now, it's by this move, or else the refusal says so.
    @focused = none
    await Server.places.move(colleague_id, from.id, seen, duty) catch error {
      @refusal = error.message
      choice = Choice { to: seen.value, duty }
      if @focused is none and not has_gone(choice) { @focused = choice }
      return
    }

    toasts.show("Moved to {seen.value.details.name}, as {duty.noun}.", kind: :success)
    await on.close()
  }

  <dialog.Dialog class="move" aria-label="Move a place" on.close={on.close()}>
    <div class="stack">
      <hgroup>
        <h2>"Move from {from.details.name}"</h2>
        <p>"The original place is only given up once the new one is secured."</p>
      </hgroup>
      if not @refusal.is_empty() { <p class="alert danger" role="alert">{@refusal}</p> }
      if @loaded is some(destinations) {
        <DestinationList
          destinations={destinations}
          on.reach={@focused = value}
          on.choose={await move_to(value.0, value.1)}
        />
      }
      <div class="row">
        <button class="end" on.focus={@focused = none} on.click={on.close()}>"Stay put"</button>
      </div>
    </div>
  </dialog.Dialog>
}

view DestinationList(
  destinations: List<Destination>,
  on.reach: Choice,
  on.choose: (Seen<Sitting>, Duty),
) {
  // The first place only takes the focus as the list opens, so that no colleague can move it.
  var is_opening = not destinations.is_empty()

  if destinations.is_empty() {
    <p class="empty">"No other place is possible at the moment."</p>
  }

  // If the place that has the focus goes, the list gets it, and Enter does nothing there.
  <ul class="list" tabindex="-1" on.focusin={@is_opening = false}>
    for row, to in destinations key to.sitting.id {
      <DestinationRow
        to={to}
        takes_focus={@is_opening and row == 0}
        on.reach={on.reach(value)}
        on.choose={await on.choose(value)}
      />
    }
  </ul>
}

view DestinationRow(
  to: Destination,
  takes_focus: Bool,
  on.reach: Choice,
  on.choose: (Seen<Sitting>, Duty),
) {
  live details = to.sitting.details
  live decision = calls.deciding_on(to.sitting)

  <li>
    <div>{@details.name}<small>{when.day_and_hours(@details.slot)}</small></div>
    for i, duty in to.duties key duty {
      <button
        class="small"
        aria-label="Move to {@details.name} as {duty.noun}"
        autofocus={takes_focus and i == 0}
        on.focus={on.reach(Choice { to: to.sitting, duty })}
        on.click={await on.choose((@decision.seen, duty))}
      >
        {duty.label}
      </button>
    }
  </li>
}
