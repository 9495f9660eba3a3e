// Where the registrar edits one panel.
import calls
import editing { Draft }
import router
import widgets/dialog
import widgets/toasts
import ../../share/subject { Subject }
import ../../src/sitting { Details }
import ../../src/timetable
import ./applicant_list { ApplicantList }
import ./layout { Field, Shell }
import ./when { SlotFields }

view PanelScreen(id: Int) at "/timetable/{id}" in Shell {
  live panel = await Server.timetable.one(id)
  live details = @panel.sitting.details
  live decision = calls.deciding_on(@panel)
  var draft = Draft.of(@panel.sitting.details)

  fn delete() {
    detail = "Its places will be released, and its applicants will need another panel."
    if await dialog.confirm(
      "Delete {@details.name}?",
      detail: detail,
      accept: "Delete",
      is_destructive: true,
    ) {
      await Server.timetable.delete(@decision.seen)
      router.replace("/timetable")
    }
  }

  <title>{@details.name}</title>
  <main class="flow">
    <header>
      <hgroup>
        <h1>{@details.name}</h1>
        <p>"{when.day_and_hours(@details.slot)} · {@details.room}"</p>
      </hgroup>
      if not @panel.has_sat {
        <button on.click={await delete()}>"Delete this panel"</button>
      }
    </header>
    if @panel.has_sat {
      <p class="alert">
        "This panel has sat. Its members stay barred from these applicants' appeals, even if you give it a new date."
        if @panel.has_begun { " Anyone who can't sit on that date will lose their place." }
      </p>
    }
    <div class="columns">
      <section>
        <h2>"Details"</h2>
        <form
          edits={edit @draft}
          key={id}
          on.submit={
            await Server.timetable.update(id, form)
            toasts.show("The panel has been saved.", kind: :success)
          }
        >
          <PanelFields details={edit @draft}/>
          <footer><button class="primary">"Save"</button></footer>
        </form>
      </section>
      <section>
        <h2>"Applicants"</h2>
        <ApplicantList panel_id={id} has_begun={@panel.has_begun} has_sat={@panel.has_sat}/>
      </section>
    </div>
  </main>
}

pub view PanelFields(edit details: Draft<Details>) {
  <Field label="Panel name" value={edit @details.name} required autocomplete="off"/>
  <div class="field-row">
    <label>
      "Interview subject"
      <select value={edit @details.subject} required>
        <option value="">"Choose…"</option>
        for choice in Subject.all { <option value={choice.name}>{choice.label}</option> }
      </select>
    </label>
    <Field label="Held in" value={edit @details.room} required/>
  </div>
  <SlotFields slot={edit @details.slot}/>
}
