// The registrar's home: the whole roster at a glance, to be worked from the keyboard.
import icons { Icon }
import extra/data_table
import widgets/dialog
import widgets/shortcuts
import widgets/toasts
import ../../src/appeal { Need }
import ../../src/grid { Grid }
import ./grid_changes
import ./grid_commands { Command, commands }
import ./grid_cursor { Cursor, Spot }
import ./grid_table { GridTable, Legend }
import ./inspector { Inspector }
import ./layout { Shell }
import ./place_move_dialog { PlaceMoveDialog }
import ./round_buttons { SampleButton }

// The cursor starts in the column of `panel`, to which an alert links.
view GridScreen(panel: Int = 0) at "/grid" in Shell {
  live whole = await Server.grid.whole()

  <title>"Roster"</title>
  if @whole.rows.is_empty() or @whole.columns.is_empty() {
    <Welcome/>
  } else {
    <Roster whole={@whole} first_panel_id={panel}/>
  }
}

view Welcome() {
  <main class="flow narrow">
    <h1>"Set up this year's roster"</h1>
    <p>
      "The grid appears once you have " <a href="/staff">"invited your staff"</a> " and "
      <a href="/timetable">"added a panel"</a>
      ". To look around first, try an invented school, which you can clear afterwards."
    </p>
    <div class="row"><SampleButton/></div>
  </main>
}

view Roster(whole: Grid, first_panel_id: Int) {
  var cursor = Cursor { panel_id: first_panel_id }
  var listener = shortcuts.Listener()
  var moving: Spot? = none
  var shows_help = false

  live searched = [
    data_table.column("profile.name", "Name"),
    data_table.column("profile.subject", "Subject"),
  ]
  live staff = data_table.table(
    whole.rows,
    row => row.id,
    @searched,
    default_sort: "profile.name",
    is_paged: false,
  )

  // Senior staff come first, since they're the ones who run out.
  live rows = @staff.matching_rows().sorted_by(row => not row.profile.is_senior)
  live spot = @cursor.spot(@rows, whole.columns)

  task focus_at_start { focus_grid() }

  fn go_to(target: Cursor) {
    @cursor = target
    Window.focus(target.element_id().text())
  }

  fn focus_grid() {
    if @spot is some(spot) { go_to(Cursor(spot.row, spot.column)) }
  }

  fn press(key: KeyEvent) {
    if @listener.press(key, commands) is some(command) {
      run(command)
    } else if not key.in_text_field and @cursor.after(key, @rows, whole.columns) is some(next) {
      key.prevent_default()
      go_to(next)
    }
  }

  fn run(command: Command) {
    // Another cell stands in for the one that has gone, but she hasn't chosen it.
    if @cursor.is_stranded(whole) and command is not :next_candidate | :search | :help {
      toasts.show(
        "That colleague or panel is no longer on the grid. Choose another cell.",
        kind: :error,
      )
      return
    }

    focus_grid()
    match (command, @spot) {
      (:search, _) => Window.focus_match(".tools input", 0)
      (:help, _) => @shows_help = true
      (_, none) => {}
      (:change(change), some(here)) => grid_changes.ask_for(change, here)
      (:record_stand_in, some(here)) => grid_commands.record_stand_in(here)
      (:move, some(here)) => if here.cell.standing is :placed(_) and not here.column.has_begun {
        @moving = here
      }
      (:next_candidate, _) => match @cursor.next_candidate(@rows, whole.columns) {
        some(next) => go_to(next)
        none => toasts.show("Nobody here can fill an empty place.")
      }
    }
  }

  <main class="roster" on.keydown={press(event)}>
    <header class="row">
      <h1>"Roster"</h1>
      <Totals whole={whole}/>
      <div class="row end tools">
        <data_table.Search table={@staff} label="Find staff" on.keydown.enter={focus_grid()}/>
        <button class="ghost wide-only" on.click={run(:help)}>
          <Icon name={icons.keyboard}/>"Keys"
        </button>
      </div>
    </header>
    <div class="stack sheet">
      <GridTable rows={@rows} columns={whole.columns} cursor={edit @cursor}/>
      if @rows.is_empty() { <p class="empty">"Nobody has that name or subject."</p> }
      <Legend/>
    </div>
    if @spot is some(spot) { <Inspector spot={spot} on.run={run(value)}/> }
    if @moving is some(from) {
      <PlaceMoveDialog
        colleague_id={from.row.id}
        from={from.column.sitting}
        on.close={@moving = none}
      />
    }
    if @shows_help { <KeysDialog on.close={@shows_help = false}/> }
  </main>
}

view Totals(whole: Grid) {
  live empty =
    whole.columns.filter(column => not column.has_begun).sum(column => column.empty_duties.size)
  live short = whole.columns
    .filter(column => column.shortage is not none)
    .map(column => Text(column.sitting.details.name))
  live at_cap = whole.rows.count(row => row.profile.is_on_roster and row.load >= row.profile.cap)

  <p class="row totals">
    <span class="status {if @empty == 0 { "success" } else { "warning" }}">
      "{@empty.with_noun("place", "places")} to fill"
    </span>
    <span class="status">"{@at_cap} at their cap"</span>
    if @short.is_empty() {
      <span class="status success">"Every appeal can be heard"</span>
    } else {
      <span class="badge danger">"Short for appeals: {@short.join(", ")}"</span>
    }
    <HearingCounts needs={whole.needs}/>
  </p>
}

view HearingCounts(needs: List<Need>) {
  live unfilled = needs.count(need => need is :people)
  live to_rehear = needs.count(need => need is :rehearing)

  <a href="/appeals" class="status {if @unfilled == 0 { "success" } else { "warning" }}">
    "{@unfilled.with_noun("hearing needs", "hearings need")} people"
  </a>
  if @to_rehear > 0 {
    <a href="/appeals" class="status danger">
      "{@to_rehear.with_noun("hearing needs", "hearings need")} rehearing"
    </a>
  }
}

view KeysDialog(on.close) {
  <dialog.Dialog aria-label="The grid's keys" on.close={on.close()}>
    <div class="stack">
      <h2>"The grid's keys"</h2>
      <p>
        "The arrows, Home, End, Page Up and Page Down move the cursor. These act on the colleague and the panel that it's on."
      </p>
      <shortcuts.Sheet commands={commands}/>
      <button on.click={on.close()}>"Close"</button>
    </div>
  </dialog.Dialog>
}
