// A teacher's home: the places that they hold, and the panels that they could join.
import calls
import widgets/dialog
import widgets/toasts
import ../../share/duty { Duty }
import ../../src/board { Board, ComingPanel, OwnPlace, OwnSeat }
import ../../src/places
import ../../src/sitting { Sitting }
import ./busy_card { BusyCard }
import ./layout { Shell }
import ./marks { DutyMark, LoadBar }
import ./place_move_dialog { PlaceMoveDialog }
import ./when

view BoardScreen(edit only_open: Bool = false) at "/panels" in Shell {
  live mine = await Server.board.mine()
  live shown = @mine.coming.filter(
    panel => not @only_open or panel.places.any(place => place.obstacle is none)
  )
  live days = Set.of(@shown.map(panel => panel.sitting.details.slot.day))

  <title>"Panels"</title>
  <main class="flow board">
    <header>
      <hgroup>
        <h1>"Interview panels"</h1>
        <p>
          "Before you take a place, " <a href="/families">"declare any family that you know"</a> "."
        </p>
      </hgroup>
      <label>
        <input type="checkbox" role="switch" checked={edit @only_open}/>"Only panels I can join"
      </label>
    </header>
    <div class="beside">
      <aside class="stack">
        <OwnPlaces mine={@mine}/>
        if not @mine.seats.is_empty() { <OwnSeats seats={@mine.seats}/> }
        <BusyCard/>
      </aside>
      <div class="days">
        if @shown.is_empty() {
          <p class="empty">
            if @mine.coming.is_empty() {
              "No panels are coming up."
            } else {
              "There's no panel that you can join at the moment."
            }
          </p>
        }
        for day in @days key day {
          <section>
            <h2>{when.long_day(day)}</h2>
            <div class="panels">
              for panel in @shown if panel.sitting.details.slot.day == day key panel.sitting.id {
                <PanelCard panel={panel} my_id={@mine.my_id}/>
              }
            </div>
          </section>
        }
      </div>
    </div>
  </main>
}

view OwnPlaces(mine: Board) {
  var moving_from: Sitting? = none

  <div class="card stack own">
    <div class="row">
      <h2>"Your places"</h2>
      <span class="end muted tally">"{mine.load} of {mine.profile.cap}"</span>
    </div>
    <LoadBar load={mine.load} cap={mine.profile.cap}/>
    if not mine.profile.is_on_roster {
      <p class="muted">"You're not on the roster. The registrar can add you."</p>
    } else if mine.load == 0 {
      <p class="muted">"You haven't taken a place yet."</p>
    }
    if mine.load > mine.own.size {
      spent = (mine.load - mine.own.size).with_noun("place", "places")
      <p class="muted">"That includes {spent} released after you had sat."</p>
    }
    <ul tabindex="-1">
      for place in mine.own key place.sitting.id {
        <OwnPlaceRow place={place} my_id={mine.my_id} on.move={@moving_from = place.sitting}/>
      }
    </ul>
    if @moving_from is some(from) {
      <PlaceMoveDialog colleague_id={mine.my_id} from={from} on.close={@moving_from = none}/>
    }
  </div>
}

view OwnPlaceRow(place: OwnPlace, my_id: Str, on.move) {
  live details = place.sitting.details

  fn give_up() {
    question = "Give up your place on {@details.name}?"
    if await dialog.confirm(question, detail: "Someone else may take it.", accept: "Give it up") {
      await Server.places.give_up(my_id, place.sitting.id)
    }
  }

  <li>
    <DutyMark duty={place.duty} aria-hidden="true"/>
    <div>
      <strong>"{@details.name}, {place.duty.noun}"</strong>
      <small>"{when.day_and_hours(@details.slot)} · {@details.room}"</small>
      <div class="row">
        if place.has_begun {
          <span class="badge">"Sat"</span>
        } else {
          <button class="small" aria-label="Move from {@details.name}" on.click={on.move()}>
            "Move"
          </button>
          <button
            class="small ghost"
            aria-label="Give up {@details.name}"
            on.click={await give_up()}
          >
            "Give up"
          </button>
        }
      </div>
    </div>
  </li>
}

view OwnSeats(seats: List<OwnSeat>) {
  <div class="card stack own-seats">
    <h2>"Your appeal hearings"</h2>
    <ul class="list">
      for own in seats key own.hearing.id {
        booking = own.hearing.booking
        <li>
          <div>
            <strong>"{own.child}, {own.seat.noun}"</strong>
            <small>"{when.day_and_hours(booking.slot)} · {booking.room}"</small>
          </div>
          if own.has_begun { <span class="badge">"Sat"</span> }
        </li>
      }
    </ul>
    <p class="muted">"These don't count toward your cap."</p>
  </div>
}

view PanelCard(panel: ComingPanel, my_id: Str) {
  live details = panel.sitting.details
  live decision = calls.deciding_on(panel.sitting)
  live is_mine = panel.places.any(place => place.is_mine)

  fn sign_up(duty: Duty) {
    await Server.places.sign_up(my_id, @decision.seen, duty)
    toasts.show("You're {duty.noun} on {@details.name}.", kind: :success)
  }

  <article class="card" class.mine={@is_mine} aria-label={@details.name} tabindex="-1">
    <div class="row">
      <h3>{@details.name}</h3>
      <span class="badge end">{@details.subject.label}</span>
    </div>
    <p class="muted where">"{when.hours(@details.slot)} · {@details.room}"</p>
    <p class="group">
      if panel.applicants.is_empty() { "No applicants yet" } else { {panel.applicants.join(", ")} }
    </p>
    <ul>
      for place in panel.places {
        <li>
          <DutyMark duty={place.duty} is_filled={place.holder is not none} aria-hidden="true"/>
          <span class="muted">{place.duty.label}</span>
          <span class="who">
            if place.is_mine {
              <strong>"You"</strong>
            } else if place.holder is some(name) {
              {name}
            } else if place.obstacle is some(obstacle) {
              <small class="muted">
                if @is_mine { "Open" } else { {obstacle.hint()} }
              </small>
            } else {
              <button
                class="small"
                aria-label="Sign up as {place.duty.noun} on {@details.name}"
                on.click={await sign_up(place.duty)}
              >
                "Sign up"
              </button>
            }
          </span>
        </li>
      }
    </ul>
  </article>
}
