// The registrar's appeals, earliest first, where she fills each hearing's seats.
import calls
import icons { Icon }
import extra/data_table { DataTable }
import widgets/dialog
import widgets/menus
import widgets/toasts
import ../../share/appeal_seat { AppealSeat }
import ../../src/appeals { Filling, ListedAppeal, Member }
import ./appeal_dialogs { LodgeDialog, MoveHearingDialog }
import ./layout { Shell }
import ./when

view AppealsScreen() at "/appeals" in Shell {
  live listed = await Server.appeals.list()
  var is_lodging = false
  var moving_id: Int? = none

  live columns = [
    data_table.column("child", "Child", also_shows: ["panel"]),
    data_table.column("hearing.booking.slot.day", "Hearing", also_shows: ["hearing.booking.room"]),
    data_table.column("chair", "Chair", cell_class: "wrap", has_data: false),
    data_table.column("colleague", "Colleague", cell_class: "wrap", has_data: false),
    data_table.column("standing", "Standing", has_data: false),
    data_table.actions_column("Actions"),
  ]
  live table = data_table.table(@listed, appeal => "{appeal.hearing.id}", @columns)

  <title>"Appeals"</title>
  <main class="flow" tabindex="-1">
    <header>
      <hgroup>
        <h1>"Appeals"</h1>
        <p>
          "Each empty seat offers those who are impartial and free. Seats don't count toward a cap."
        </p>
      </hgroup>
      <button class="primary" on.click={@is_lodging = true}>"Lodge an appeal"</button>
    </header>
    <DataTable table={@table} label="Appeals" empty="No appeal has been lodged.">
      view cell(appeal, field) {
        booking = appeal.hearing.booking
        match field {
          "child" => <div>
            <strong>{appeal.child}</strong><small>" Seen by {appeal.panel}"</small>
          </div>
          "chair" => <SeatCell appeal={appeal} seat={:chair} filling={appeal.chair}/>
          "colleague" => <SeatCell appeal={appeal} seat={:colleague} filling={appeal.colleague}/>
          "standing" => <Standing appeal={appeal}/>
          "actions" => <AppealMenu appeal={appeal} on.move={@moving_id = appeal.hearing.id}/>
          else => <div>{when.day_and_hours(booking.slot)}<small>" {booking.room}"</small></div>
        }
      }
    </DataTable>
    if @is_lodging { <LodgeDialog on.close={@is_lodging = false}/> }
    if @listed.first_where(appeal => appeal.hearing.id == @moving_id) is some(appeal) {
      <MoveHearingDialog appeal={appeal} on.close={@moving_id = none}/>
    }
  </main>
}

view SeatCell(appeal: ListedAppeal, seat: AppealSeat, filling: Filling) {
  match filling {
    :held(member) if appeal.has_begun => "{member.name}"
    :held(_) | :open(_) => <SeatMenu appeal={appeal} seat={seat} filling={filling}/>
    :wrong_time => <span class="warning">
      if appeal.has_begun { "Empty." } else { "Nobody is free." }
      " Someone would qualify at another time."
    </span>
    :nobody_qualifies => <span class="danger">"Nobody would qualify, even at another time."</span>
  }
}

// One button both fills and empties a seat, so that the focus stays where it was.
view SeatMenu(appeal: ListedAppeal, seat: AppealSeat, filling: Filling) {
  live decision = calls.deciding_on(appeal.hearing)
  live words = if filling is :held(member) { member.name } else { "Appoint" }

  fn appoint(member: Member) {
    await Server.appeals.appoint(member.id, @decision.seen, seat) catch refusal {
      toasts.show(refusal.message, kind: :error)
    }
  }

  fn remove(member: Member) {
    await Server.appeals.empty_seat(member.id, appeal.hearing.id, seat) catch refusal {
      toasts.show(refusal.message, kind: :error)
    }
  }

  <menus.Menu
    class="small"
    class.ghost={filling is :held(_)}
    aria-label="{seat.label} for {appeal.child}: {@words}"
  >
    view label() { {@words} <Icon name={icons.chevron_down}/> }
    if filling is :held(member) {
      <menus.MenuItem on.click={await remove(member)}>"Empty this seat"</menus.MenuItem>
    } else if filling is :open(members) {
      for member in members {
        <menus.MenuItem on.click={await appoint(member)}>{member.name}</menus.MenuItem>
      }
    }
  </menus.Menu>
}

view Standing(appeal: ListedAppeal) {
  match appeal.need {
    some(:people) => <span class="badge warning">"Needs people"</span>
    some(:rehearing) => <span class="badge danger">"Needs rehearing"</span>
    none if appeal.has_begun => <span class="badge">"Sat"</span>
    none => <span class="badge success">"Ready"</span>
  }
}

view AppealMenu(appeal: ListedAppeal, on.move) {
  live decision = calls.deciding_on(appeal.hearing)

  fn withdraw() {
    question = "Withdraw {appeal.child}'s appeal?"
    detail = "Its hearing is cancelled, and anyone who was appointed loses their seat."
    if await dialog.confirm(question, detail: detail, accept: "Withdraw it", is_destructive: true) {
      await Server.appeals.withdraw(@decision.seen)
    }
  }

  <menus.Menu class="ghost icon small" aria-label="Actions for {appeal.child}">
    view label() { <Icon name={icons.ellipsis}/> }
    if appeal.has_begun {
      <menus.MenuItem on.click={on.move()}>"Give it a new date"</menus.MenuItem>
    } else {
      <menus.MenuItem on.click={on.move()}>"Move the hearing"</menus.MenuItem>
      <menus.MenuItem on.click={await withdraw()}>"Withdraw the appeal"</menus.MenuItem>
    }
  </menus.Menu>
}
