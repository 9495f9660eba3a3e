// Swaps one place for another in a single step, so that a refusal loses nothing.
import calls { Seen }
import widgets/toasts
import ../../share/duty { Duty }
import ../../src/places { Destination }
import ../../src/sitting { Sitting }
import ./move_dialog { ChoiceList, MoveDialog }
import ./when

data Choice { to: Sitting, duty: Duty }

pub view PlaceMoveDialog(colleague_id: Str, from: Sitting, on.close) {
  live loaded = Server.places.destinations(colleague_id, from.id)
  var refusal = ""
  var focused: Choice? = none

  task report_loss {
    restart on @loaded

    if @focused is some(choice) and has_gone(choice) {
      place = "{choice.duty.noun} on {choice.to.details.name}"
      @refusal = "The place as {place} has gone, so nothing has been moved."
      @focused = none
    }
  }

  fn has_gone(choice: Choice) -> Bool {
    @loaded?.any(it => it.sitting.id == choice.to.id and it.duties.has(choice.duty)) == false
  }

  fn move_to(seen: Seen<Sitting>, duty: Duty) {
    // If the place goes now, it's by this move, or else the refusal says so.
    @focused = none
    await Server.places.move(colleague_id, from.id, seen, duty) catch error {
      @refusal = error.message
      choice = Choice { to: seen.value, duty }
      if @focused is none and not has_gone(choice) { @focused = choice }
      return
    }

    toasts.show("Moved to {seen.value.details.name}, as {duty.noun}.", kind: :success)
    await on.close()
  }

  <MoveDialog
    label="Move a place"
    heading="Move from {from.details.name}"
    hint="The original place is only given up once the new one is secured."
    refusal={@refusal}
    cancel="Stay put"
    on.reach_cancel={@focused = none}
    on.close={on.close()}
  >
    if @loaded is some(destinations) {
      <ChoiceList
        is_empty={destinations.is_empty()}
        when_empty="No other place is possible at the moment."
      >
        for to in destinations key to.sitting.id {
          <DestinationRow
            to={to}
            on.reach={@focused = value}
            on.choose={await move_to(value.0, value.1)}
          />
        }
      </ChoiceList>
    }
  </MoveDialog>
}

view DestinationRow(to: Destination, on.reach: Choice, on.choose: (Seen<Sitting>, Duty)) {
  live details = to.sitting.details
  live decision = calls.deciding_on(to.sitting)

  <li>
    <div>{@details.name}<small>{when.day_and_hours(@details.slot)}</small></div>
    for duty in to.duties key duty {
      <button
        class="small"
        aria-label="Move to {@details.name} as {duty.noun}"
        on.focus={on.reach(Choice { to: to.sitting, duty })}
        on.click={await on.choose((@decision.seen, duty))}
      >
        {duty.label}
      </button>
    }
  </li>
}
