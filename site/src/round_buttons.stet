// The buttons that begin a round of admissions with the sample, and that end one.
import widgets/dialog
import ../../src/round
import ./layout { Field }

pub view SampleButton() {
  live is_empty = Server.round.is_empty()

  if @is_empty == true {
    <button on.click={await Server.round.load_sample()}>"Load a sample school"</button>
  }
}

pub view ClearButton() {
  live is_empty = Server.round.is_empty()
  var is_clearing = false

  if @is_empty == false {
    <button class="ghost" on.click={@is_clearing = true}>"Clear this round"</button>
  }
  if @is_clearing { <ClearDialog on.close={@is_clearing = false}/> }
}

view ClearDialog(on.close) {
  var typed = ""

  <dialog.AlertDialog aria-label="Clear this round?" on.close={on.close()}>
    <form
      data-never-store=""
      on.submit={
        await Server.round.clear()
        on.close()
      }
    >
      <h2>"Clear this round?"</h2>
      <p>
        "This deletes every panel, applicant and declaration, and the record of who interviewed whom, for good. So wait until the last appeal has been heard. Your own staff stay on the list."
      </p>
      <Field label="Type “clear” to confirm" value={edit @typed} autocomplete="off"/>
      <footer>
        <button type="button" on.click={on.close()}>"Cancel"</button>
        <button class="danger" disabled={@typed.trim().lower_ascii() != "clear"}>"Clear it"</button>
      </footer>
    </form>
  </dialog.AlertDialog>
}
