// Moves a child to another panel in a single step, so that a refusal leaves them where they were.
import calls { Seen }
import widgets/toasts
import ../../src/applicants { ListedApplicant, OtherPanel }
import ../../src/sitting { Sitting }
import ./move_dialog { ChoiceList, MoveDialog }
import ./when

pub view ChildMoveDialog(child: ListedApplicant, from_id: Int, on.close) {
  live loaded = Server.applicants.other_panels(from_id)
  var refusal = ""

  fn move_to(seen: Seen<Sitting>) {
    await Server.applicants.move(child.id, from_id, seen) catch error {
      @refusal = error.message
      return
    }

    toasts.show("{child.name} is now with {seen.value.details.name}.", kind: :success)
    await on.close()
  }

  <MoveDialog
    label="Move a child"
    heading="Move {child.name}"
    hint="They go last in the new group. Any brothers and sisters stay where they are."
    refusal={@refusal}
    cancel="Cancel"
    on.close={on.close()}
  >
    if @loaded is some(panels) {
      <ChoiceList is_empty={panels.is_empty()} when_empty="No other panel is coming up.">
        for to in panels key to.sitting.id {
          <PanelRow to={to} on.choose={await move_to(value)}/>
        }
      </ChoiceList>
    }
  </MoveDialog>
}

view PanelRow(to: OtherPanel, on.choose: Seen<Sitting>) {
  live details = to.sitting.details
  live decision = calls.deciding_on(to.sitting)

  <li>
    <div>
      {@details.name}
      <small id="about-panel-{to.sitting.id}">
        "{when.day_and_hours(@details.slot)} · {@details.subject.label} · "
        <span>{to.group_size.with_noun("child", "children")}</span>
      </small>
    </div>
    <button
      class="small"
      aria-label="Move here, to {@details.name}"
      aria-describedby="about-panel-{to.sitting.id}"
      on.click={await on.choose(@decision.seen)}
    >
      "Move here"
    </button>
  </li>
}
