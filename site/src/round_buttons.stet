// The buttons that begin a round of admissions with the sample, and that end one.
import calls
import widgets/dialog
import ../../src/round { Round }
import ./layout { Field }

pub view SampleButton() {
  live loaded = Server.round.current()

  if @loaded?.is_empty == true {
    <button on.click={await Server.round.load_sample()}>"Load a sample school"</button>
  }
}

pub view ClearButton() {
  live loaded = Server.round.current()

  if @loaded is some(shown) { <Clearing shown={shown}/> }
}

view Clearing(shown: Round) {
  live decision = calls.deciding_on(shown)
  var is_clearing = false

  if not shown.is_empty {
    <button class="ghost" on.click={@is_clearing = true}>"Clear this round"</button>
  }
  if @is_clearing {
    <ClearDialog
      on.clear={await Server.round.clear(@decision.seen)}
      on.close={@is_clearing = false}
    />
  }
}

view ClearDialog(on.clear, on.close) {
  var typed = ""

  <dialog.AlertDialog aria-label="Clear this round?" on.close={on.close()}>
    <form
      data-never-store=""
      on.submit={
        await on.clear()
        on.close()
      }
    >
      <h2>"Clear this round?"</h2>
      <p>
        "This deletes every panel, applicant, appeal and declaration, and the record of who interviewed whom, for good. So wait until the last appeal has been heard. Your own staff stay on the list."
      </p>
      <p>
        "Any of the sample's invented teachers will go, and can no longer sign in. If you're signed in as one, you keep your account this time, and come off the roster."
      </p>
      <Field label="Type “clear” to confirm" value={edit @typed} autocomplete="off"/>
      <footer>
        <button type="button" on.click={on.close()}>"Cancel"</button>
        <button class="danger" disabled={@typed.trim().lower_ascii() != "clear"}>"Clear it"</button>
      </footer>
    </form>
  </dialog.AlertDialog>
}
