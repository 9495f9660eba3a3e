import calls
import server/scenarios
import ./main { play }
import ./places
import ./scene { School, open_school }

with scenarios

// Oak has Ann in the chair and Di interviewing, and Elm has Bo in the chair. Ann observes Yew. Bo
// knows the Marshes, which leaves Cy as Oak's only appeal chair.
fn half_filled_school() -> School {
  school = open_school()
  school.ann.takes(school.oak, :chair)
  school.di.takes(school.oak, :interviewer)
  school.bo.takes(school.elm, :chair)
  school.ann.takes(school.yew, :observer)
  school.bo.declares("Marsh")
  school
}

test "the grid offers a place just when the server would give it" {
  play(() => {
    registrar = half_filled_school().registrar
    grid = registrar.send(Server.grid.whole())
    var given = 0
    for row in grid.rows {
      for i, Column { sitting, .. } in grid.columns {
        if row.cells[i].standing is :seated(_) { continue }
        for duty in Duty.all {
          is_offered = row.cells[i].offers.has(Offer { duty, obstacle: none })
          reply = registrar.post_call(Server.places.sign_up(row.id, calls.Seen.of(sitting), duty))
          expect is_offered == (reply.status() == 200)
          if is_offered {
            given += 1
            registrar.send(Server.places.give_up(row.id, sitting.id))
          }
        }
      }
    }

    // Oak needs both Cy and Ed in reserve. Either could observe Elm, and Yew could have Bo, Cy or
    // Di.
    expect given == 5
  })
}
