// Where someone looks through the applicants' families, and declares those that they know.
import icons { Icon }
import locale
import extra/data_table { DataTable }
import widgets/dialog
import widgets/toasts
import ../../src/connections { FamilyRow }
import ./layout { Shell }

view FamiliesScreen() at "/families" in Shell {
  live families = await Server.connections.families()
  var chosen: FamilyRow? = none

  live columns = [
    data_table.column("surname", "Family"),
    data_table.column("parents", "Parents or guardians"),
    data_table.column("children", "Applying", cell_class: "wrap"),
    data_table.column("my_note", "Your connection", cell_class: "wrap"),
  ]

  // With short pages, someone might stop at the first and miss a family that they know.
  var query = data_table.Query { page_size: 100 }
  live table = data_table.table(
    @families,
    family => "{family.id}",
    @columns,
    @query,
    default_sort: "surname",
    on.query: @query = value,
  )

  <title>"Families"</title>
  <main class="flow">
    <header>
      <hgroup>
        <h1>"Do you know any of these families?"</h1>
        <p>
          "Only you and the registrar can see what you declare. You won't interview the child or hear their appeal."
        </p>
      </hgroup>
    </header>
    <DataTable table={@table} label="Families" empty="Nobody has applied yet.">
      view cell(family, field) {
        match field {
          "surname" => <strong>{family.surname}</strong>
          "my_note" => <Connection family={family} on.declare={@chosen = family}/>
          else => "{@table.cell_text(family, field)}"
        }
      }
    </DataTable>
    if @chosen is some(chosen) {
      // A family leaves the list if it's merged meanwhile, but can still be declared.
      family = @families.first_where(listed => listed.id == chosen.id) else chosen
      <DeclareDialog family={family} on.close={@chosen = none}/>
    }
  </main>
}

view Connection(family: FamilyRow, on.declare) {
  if family.my_note is some(note) {
    <span class="badge warning"><Icon name={icons.lock}/>"Declared"</span>
    " {note}"
  } else {
    <button
      class="small"
      aria-label="I know them: {family.surname}, {family.parents}"
      on.click={on.declare()}
    >
      "I know them"
    </button>
  }
}

view DeclareDialog(family: FamilyRow, on.close) {
  <dialog.Dialog aria-label="Declare a connection" on.close={on.close()}>
    // A staff room's computers are shared, so an unsent note isn't kept on the device.
    <form
      data-never-store=""
      on.submit={
        await Server.connections.declare(family.id, form)
        toasts.show("Thank you. Your declaration is with the registrar.", kind: :success)
        on.close()
      }
    >
      <h2>"Declare that you know the {family.surname} family"</h2>
      <p>"{family.parents}, applying for {family.children}. Only the registrar can undo this."</p>
      if not family.my_panels.is_empty() {
        <p class="alert warning">"This releases your place on {locale.list(family.my_panels)}."</p>
      }
      for i, child in family.my_appeals key i {
        <p class="alert warning">"This empties your seat on {child}'s appeal."</p>
      }
      <div>
        <label>
          "How do you know them? (optional)"
          <textarea name="note" rows="2" maxlength="500" autofocus></textarea>
        </label>
      </div>
      <footer>
        <button type="button" on.click={on.close()}>"Cancel"</button>
        <button class="primary">"Declare"</button>
      </footer>
    </form>
  </dialog.Dialog>
}
