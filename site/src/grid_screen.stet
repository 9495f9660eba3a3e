// The registrar's home: the whole roster at a glance, to be worked from the keyboard.
import extra/data_table
import ../../src/grid { Grid }
import ./grid_cursor { Cursor }
import ./grid_table { GridTable, Legend }
import ./layout { Shell }
import ./round_buttons { SampleButton }

view GridScreen() at "/grid" in Shell {
  live whole = await Server.grid.whole()

  <title>"Roster"</title>
  if @whole.rows.is_empty() or @whole.columns.is_empty() {
    <Welcome/>
  } else {
    <Roster whole={@whole}/>
  }
}

view Welcome() {
  <main class="flow narrow">
    <h1>"Set up this year's roster"</h1>
    <p>
      "The grid appears once you have " <a href="/staff">"invited your staff"</a> " and "
      <a href="/timetable">"added a panel"</a>
      ". To look around first, try an invented school, which you can clear afterwards."
    </p>
    <div class="row"><SampleButton/></div>
  </main>
}

view Roster(whole: Grid) {
  var cursor = Cursor {}
  live searched = [
    data_table.column("profile.name", "Name"),
    data_table.column("profile.subject", "Subject"),
  ]
  live staff = data_table.table(
    whole.rows,
    row => row.id,
    @searched,
    default_sort: "profile.name",
    is_paged: false,
  )

  // Senior staff come first, since they're the ones who run out.
  live rows = @staff.matching_rows().sorted_by(row => not row.profile.is_senior)

  <main class="roster">
    <header class="row">
      <h1>"Roster"</h1>
      <Totals whole={whole}/>
      <div class="row end tools">
        <data_table.Search table={@staff} label="Find staff"/>
      </div>
    </header>
    <div class="stack sheet">
      <GridTable rows={@rows} columns={whole.columns} cursor={edit @cursor}/>
      if @rows.is_empty() { <p class="empty">"Nobody has that name or subject."</p> }
      <Legend/>
    </div>
  </main>
}

view Totals(whole: Grid) {
  live empty =
    whole.columns.filter(column => not column.has_begun).sum(column => column.empty_duties.size)
  live short = whole.columns
    .filter(column => column.shortage is not none)
    .map(column => Text(column.sitting.details.name))
  live at_cap = whole.rows.count(row => row.profile.is_on_roster and row.load >= row.profile.cap)

  <p class="row totals">
    <span class="status {if @empty == 0 { "success" } else { "warning" }}">
      "{@empty.with_noun("place", "places")} to fill"
    </span>
    <span class="status">"{@at_cap} at their cap"</span>
    if @short.is_empty() {
      <span class="status success">"Every appeal can be heard"</span>
    } else {
      <span class="badge danger">"Short for appeals: {@short.join(", ")}"</span>
    }
  </p>
}
