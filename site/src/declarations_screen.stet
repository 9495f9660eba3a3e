// The registrar's alerts, and her register of everyone's declarations.
import calls
import extra/data_table { DataTable }
import widgets/dialog
import widgets/relative_time { RelativeTime }
import ../../share/alert { ListedAlert }
import ../../src/alerts { ListedDeclaration }
import ../../src/applicants { ListedFamily }
import ./family_dialog { FamilyDialog }
import ./layout { Shell }

view DeclarationsScreen() at "/declarations" in Shell {
  live waiting = await Server.alerts.waiting()
  live register = await Server.alerts.declarations()
  live childless = await Server.applicants.declared_without_applicants()

  <title>"Declarations"</title>
  <main class="flow">
    <header>
      <hgroup>
        <h1>"Declarations"</h1>
        <p>"Each is private to you and the colleague who made it."</p>
      </hgroup>
    </header>
    <section tabindex="-1">
      <h2>"Alerts"</h2>
      if @waiting.is_empty() {
        <p class="muted">
          "Nothing is waiting. You'll be alerted when a declaration empties a place or leaves an appeal short, and when someone who is hearing an appeal is no longer impartial."
        </p>
      }
      for alert in @waiting { <AlertCard alert={alert}/> }
    </section>
    if not @childless.is_empty() { <ChildlessFamilies families={@childless}/> }
    <section>
      <h2>"Register"</h2>
      <Register rows={@register}/>
    </section>
  </main>
}

view AlertCard(alert: ListedAlert) {
  subject = match alert.cause {
    :declared(name) | :stood_in(name) => name
  }

  <article class="card row" class.short={alert.effects.any(effect => effect.shortage is not none)}>
    <div>
      <h3>
        match alert.cause {
          :declared(surname) => "{alert.colleague} knows the {surname} family"
          :stood_in(panel) => "{alert.colleague} stood in on {panel}"
        }
      </h3>
      <small class="muted"><RelativeTime at={alert.raised_at} is_past={true}/></small>
      for i, effect in alert.effects key i {
        <p>
          <strong><a href="/grid?panel={effect.panel_id}">{effect.panel_name}</a> ":"</strong>
          if effect.released is some(duty) { " Their place as {duty.noun} was released." }
          if effect.had_sat {
            <span class="warning">" They had already sat on this panel."</span>
          }
          if effect.shortage is some(shortage) {
            <span class="danger">" {shortage.sentence}"</span>
          }
        </p>
      }
      for lost in alert.seats key lost.child_id {
        <p>
          <strong><a href="/appeals">"{lost.child}'s appeal"</a> ":"</strong>
          " Their seat as {lost.seat.noun} was emptied."
          if lost.had_begun {
            <span class="danger">" The hearing had begun, so it needs rehearing."</span>
          }
        </p>
      }
    </div>
    <button
      class="end"
      aria-label="Dismiss {alert.colleague}, {subject}"
      on.click={await Server.alerts.dismiss(alert.id)}
    >
      "Dismiss"
    </button>
  </article>
}

view ChildlessFamilies(families: List<ListedFamily>) {
  var correcting_id: Int? = none

  <section class="childless">
    <h2>"Declared families with no applicant"</h2>
    <p class="muted">
      "If one of these is a misspelling, correct it, so that its declarations cover the real family."
    </p>
    <ul class="list" tabindex="-1">
      for family in families {
        <li>
          <div>{family.names.surname}<small>{family.names.parents}</small></div>
          <button
            class="ghost small"
            aria-label="Correct {family.names.surname} ({family.names.parents})"
            on.click={@correcting_id = family.id}
          >
            "Correct"
          </button>
        </li>
      }
    </ul>
    if families.first_where(family => family.id == @correcting_id) is some(family) {
      <FamilyDialog family={family} on.close={@correcting_id = none}/>
    }
  </section>
}

view Register(rows: List<ListedDeclaration>) {
  live columns = [
    data_table.column("declarer", "Colleague"),
    data_table.column("family", "Family", cell_class: "wrap"),
    data_table.column("panels", "Panels"),
    data_table.column("note", "Connection", cell_class: "wrap"),
    data_table.column("made_at", "Declared"),
    data_table.actions_column("Actions", width: 110),
  ]
  live table = data_table.table(
    rows,
    row => "{row.declarer_id}/{row.family_id}",
    @columns,
    default_sort: "-made_at",
  )

  <DataTable table={@table} label="Register" empty="Nobody has declared a family.">
    view cell(row, field) {
      match field {
        "declarer" => <strong>{row.declarer}</strong>
        "made_at" => <RelativeTime at={row.made_at} is_past={true}/>
        "actions" => <StrikeOutButton row={row}/>
        else => "{@table.cell_text(row, field)}"
      }
    }
  </DataTable>
}

view StrikeOutButton(row: ListedDeclaration) {
  live decision = calls.deciding_on(row)

  fn strike_out() {
    detail = "Only do this if it was a mistake. {row.declarer} could then interview this family, or hear its appeal."
    if await dialog.confirm(
      "Strike out this declaration?",
      detail: detail,
      accept: "Strike it out",
      is_destructive: true,
    ) {
      await Server.alerts.strike_out(@decision.seen)
    }
  }

  <button
    class="small ghost"
    aria-label="Strike out {row.declarer}, {row.family}"
    on.click={await strike_out()}
  >
    "Strike out"
  </button>
}
