// The registrar's list of panels.
import editing { Draft }
import router
import extra/data_table { DataTable }
import widgets/dialog
import ../../src/sitting { Details }
import ../../src/timetable
import ./layout { Shell }
import ./panel_screen { PanelFields }
import ./round_buttons { ClearButton, SampleButton }
import ./when

view TimetableScreen() at "/timetable" in Shell {
  live panels = await Server.timetable.list()
  var is_adding = false

  live columns = [
    data_table.column("sitting.details.name", "Panel"),
    data_table.column("sitting.details.slot.day", "When"),
    data_table.column("sitting.details.subject", "Subject"),
    data_table.column("sitting.details.room", "Room"),
    data_table.column("applicants", "Applicants", sortable: false, cell_class: "wrap"),
  ]
  live table = data_table.table(@panels, panel => "{panel.sitting.id}", @columns)

  <title>"Timetable"</title>
  <main class="flow">
    <header>
      <hgroup>
        <h1>"Timetable"</h1>
        <p>"Open a panel to change its time or its applicants."</p>
      </hgroup>
      <SampleButton/>
      <ClearButton/>
      <button class="primary" on.click={@is_adding = true}>"Add a panel"</button>
    </header>
    <DataTable table={@table} label="Panels" empty="There are no panels yet.">
      view cell(panel, field) {
        details = panel.sitting.details
        match field {
          "sitting.details.name" => <a class="row-link" href="/timetable/{panel.sitting.id}">
            {details.name}
          </a>
          "sitting.details.slot.day" => {
            "{when.day_and_hours(details.slot)} "
            if panel.has_sat { <span class="badge">"Sat"</span> }
          }
          "sitting.details.subject" => "{details.subject.label}"
          else => "{@table.cell_text(panel, field)}"
        }
      }
    </DataTable>
    if @is_adding { <NewPanelDialog on.close={@is_adding = false}/> }
  </main>
}

view NewPanelDialog(on.close) {
  var draft = Draft<Details>.blank()

  <dialog.Dialog aria-label="New panel" on.close={on.close()}>
    <form
      edits={edit @draft}
      key={"new-panel"}
      on.submit={
        id = await Server.timetable.add(form)
        router.push("/timetable/{id}")
      }
    >
      <h2>"New panel"</h2>
      <PanelFields details={edit @draft}/>
      <footer>
        <button type="button" on.click={on.close()}>"Cancel"</button>
        <button class="primary">"Add"</button>
      </footer>
    </form>
  </dialog.Dialog>
}
