// Moves a child to another panel in a single step, so that a refusal leaves them where they were.
import calls { Seen }
import widgets/dialog
import widgets/toasts
import ../../src/applicants { ListedApplicant, OtherPanel }
import ../../src/sitting { Sitting }
import ./when

pub view TransferDialog(child: ListedApplicant, from_id: Int, on.close) {
  live loaded = Server.applicants.other_panels(from_id)
  var refusal = ""

  fn move_to(seen: Seen<Sitting>) {
    await Server.applicants.move(child.id, from_id, seen) catch error {
      @refusal = error.message
      return
    }

    toasts.show("{child.name} is now with {seen.value.details.name}.", kind: :success)
    await on.close()
  }

  <dialog.Dialog class="move" aria-label="Move a child" on.close={on.close()}>
    <div class="stack">
      <hgroup>
        <h2>"Move {child.name}"</h2>
        <p>"They go last in the new group. Any brothers and sisters stay where they are."</p>
      </hgroup>
      if not @refusal.is_empty() { <p class="alert danger" role="alert">{@refusal}</p> }
      if @loaded is some(panels) {
        <PanelList panels={panels} on.choose={await move_to(value)}/>
      }
      <div class="row"><button class="end" on.click={on.close()}>"Cancel"</button></div>
    </div>
  </dialog.Dialog>
}

view PanelList(panels: List<OtherPanel>, on.choose: Seen<Sitting>) {
  // This doesn't follow the list, and is used once, so that no one else's edit can move the focus.
  var first_id = panels.first()?.sitting.id

  if panels.is_empty() { <p class="empty">"No other panel is coming up."</p> }
  <ul class="list" tabindex="-1" on.focusin={@first_id = none}>
    for to in panels key to.sitting.id {
      <PanelRow
        to={to}
        takes_focus={to.sitting.id == @first_id}
        on.choose={await on.choose(value)}
      />
    }
  </ul>
}

view PanelRow(to: OtherPanel, takes_focus: Bool, on.choose: Seen<Sitting>) {
  live details = to.sitting.details
  live decision = calls.deciding_on(to.sitting)

  <li>
    <div>
      {@details.name}
      <small id="about-panel-{to.sitting.id}">
        "{when.day_and_hours(@details.slot)} · {@details.subject.label} · "
        <span>{to.group_size.with_noun("child", "children")}</span>
      </small>
    </div>
    <button
      class="small"
      aria-label="Move here, to {@details.name}"
      aria-describedby="about-panel-{to.sitting.id}"
      autofocus={takes_focus}
      on.click={await on.choose(@decision.seen)}
    >
      "Move here"
    </button>
  </li>
}
