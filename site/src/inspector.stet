// The pane beside the grid, which spells out the cell that the cursor is on.
import locale
import ../../src/grid { Column }
import ./grid_commands { Command }
import ./grid_cursor { Spot }
import ./grid_table
import ./when

pub view Inspector(spot: Spot, on.run: Command) {
  live details = spot.column.sitting.details

  <aside class="card" aria-label="The chosen cell">
    <div class="part">
      <h2>{spot.row.profile.name}</h2>
      <p class="muted">
        "{grid_table.describe(spot.row)} · {spot.row.load} of {spot.row.profile.cap} places"
      </p>
      <p class="standing">{describe_standing(spot)}</p>
      <Choices spot={spot} on.run={on.run(value)}/>
    </div>
    <div class="part">
      <h2><a href="/timetable/{spot.column.sitting.id}">{@details.name}</a></h2>
      <p class="muted">"{when.day_and_hours(@details.slot)} · {@details.room}"</p>
      <p class="group">
        if spot.column.applicants.is_empty() {
          "No applicants yet"
        } else {
          {spot.column.applicants.join(", ")}
        }
      </p>
    </div>
    <ReserveNames column={spot.column}/>
  </aside>
}

fn describe_standing(spot: Spot) -> Text {
  panel = spot.column.sitting.details.name
  known = spot.cell.known_families
  match spot.cell.standing {
    :placed(duty) => "{duty.label} on {panel}."
    :sat => "Has sat on {panel}, so can't hear its appeals."
    :knows_family =>
      "Knows the {locale.list(known)} {if known.size == 1 { "family" } else { "families" }}."
    :off_roster => "Off the roster."
    :reserve => "Free to hear {panel}'s appeals."
    :last_reserve => "{panel}'s appeals can't be heard without them."
  }
}

view Choices(spot: Spot, on.run: Command) {
  live name = spot.row.profile.name

  // Several places are often closed for the same reason, which is then given once.
  live reasons = Set.of(spot.cell.offers.filter_map(offer => offer.obstacle?.explain(@name)))

  <div class="choices">
    if spot.column.has_begun {
      <p class="muted">"This panel has begun, so its places are closed."</p>
    } else {
      for offer in spot.cell.offers if offer.obstacle is none {
        <button aria-label="Make {offer.duty.noun}" on.click={on.run(:change(:give(offer.duty)))}>
          "Make {offer.duty.noun}" <kbd>{offer.duty.letter}</kbd>
        </button>
      }
      if spot.cell.standing is :placed(_) {
        <button aria-label="Move" on.click={on.run(:move)}>"Move" <kbd>"M"</kbd></button>
        <button aria-label="Release" on.click={on.run(:change(:release))}>
          "Release" <kbd>"X"</kbd>
        </button>
      } else if spot.cell.offers.is_empty() {
        <p class="muted">"This panel is full."</p>
      } else {
        for reason in @reasons { <p class="muted">{reason}</p> }
      }
    }
    if may_have_stood_in(spot) {
      <button on.click={on.run(:record_stand_in)}>"Record as a stand-in"</button>
    }
  </div>
}

// Someone who is barred already, as from the panel's earlier date, may be in the room again now.
fn may_have_stood_in(spot: Spot) -> Bool {
  match spot.cell.standing {
    :placed(_) => false
    :sat => spot.column.has_begun and not spot.cell.is_stand_in
    else => spot.column.has_begun or spot.column.has_sat
  }
}

view ReserveNames(column: Column) {
  <div class="part appeals">
    <h3>"Left to hear its appeals"</h3>
    if column.shortage is some(shortage) { <p class="alert danger">{shortage.sentence}</p> }
    <dl>
      <dt>"In the chair"</dt>
      <dd>{names(column.appeal_chairs)}</dd>
      <dt>"Other colleagues"</dt>
      <dd>{names(column.appeal_others)}</dd>
    </dl>
  </div>
}

fn names(people: [Text]) -> Text {
  if people.is_empty() { "Nobody" } else { people.join(", ") }
}
