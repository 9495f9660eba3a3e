// Scenes in which the registrar merges a misspelt family with the real one.
import calls { Edit, ExportCall, Seen }
import test_tabs { css }
import server/scenarios { becomes_true, kill, start, wait }
import ../share/duty { Duty }
import ../share/shortage { Shortage }
import ./alerts
import ./applicants
import ./connections
import ./grid
import ./main { play }
import ./scene { School, Teacher, child, misspelt_school, race, statuses }
import ./state { Family }

with scenarios

// The call that confirms correcting one surname to another, as the families are now.
fn merging(school: School, from: Str = "Marsch", into: Str = "Marsh") -> ExportCall<()> {
  families = school.registrar.send(Server.applicants.families())
  id = families.first_where(it => it.names.surname == from)?.id else never
  asking = Server.applicants.merger(id, Family { surname: into, parents: "Pat" })
  Server.applicants.merge(Seen.of(school.registrar.send(asking) else never))
}

fn merge(school: School) { school.registrar.send(merging(school)) }

fn surnames(school: School) -> List<Text> {
  school.registrar.send(Server.applicants.families()).map(it => Text(it.names.surname))
}

// Each family that a teacher is shown, with its children and their own note.
fn families_shown(teacher: Teacher) -> List<(Text, Text, Text?)> {
  teacher.client.send(Server.connections.families())
    .map(it => (it.surname, it.children, it.my_note))
}

data Alerted { title: Text, released: Duty? = none, shortage: Shortage? = none }

fn alerted(school: School) -> List<Alerted> {
  school.registrar.send(Server.alerts.waiting()).reversed().flat_map(alert => {
    :declared(surname) = alert.cause else never
    alert.effects.map(effect => Alerted {
      title: "{alert.colleague}, {surname}, {effect.panel_name}",
      released: effect.released,
      shortage: effect.shortage,
    })
  })
}

fn expect_kept_off_both(school: School, teacher: Teacher) {
  for panel in [school.oak, school.yew] {
    expect teacher.takes(panel, :observer) fails e
      and e.message == "You have declared a family on this panel."
  }
}

fn remove_last_child(school: School, panel_id: Int) {
  last = school.registrar.send(Server.applicants.group(panel_id)).last() else never
  school.registrar.send(Server.applicants.remove(panel_id, last.id))
}

test "correcting a misspelt family to the real one keeps its declarations" with test_tabs {
  play(() => {
    school = misspelt_school()
    school.ann.declares("Marsch")
    tab = school.registrar.open_tab("/timetable/{school.yew.id}")
    tab.click("Correct Zara Marsch's family")
    tab.type("Family name", "Marsh")
    tab.click("Save family")
    for words in ["Marsch (Pat) has Zara. Marsh (Pat) has Ben.", "This can't be undone."] {
      expect tab.has_text(css("[role=alertdialog]"), words)
    }

    tab.click("Merge them")

    expect tab.has_text(css(".applicants li"), "Zara Marsh") and tab.count(css("dialog")) == 0
    expect school.ann.takes(each(school.oak, school.yew), :chair) fails e
      and e.message == "You have declared a family on this panel."
  })
}

test "the form says why a name, or a merge, is refused, and can be sent again" with test_tabs {
  play(() => {
    school = misspelt_school()
    tab = school.registrar.open_tab("/timetable/{school.yew.id}")
    tab.click("Correct Zara Marsch's family")
    tab.type("Family name", "x".repeat(61))
    tab.click("Save family")
    expect tab.is_visible("Enter a name of up to 60 characters.")

    tab.type("Family name", "Marsh")
    tab.click("Save family")
    school.registrar.send(Server.applicants.add(school.oak.id, child("Zara Marsh", parents: "Pat")))
    wait(5s)
    tab.click("Merge them")
    expect tab.is_visible("One of those families has just changed. Check them, and try again.")

    tab.click("Save family")
    expect tab.has_text(css("[role=alertdialog]"), "Marsh (Pat) has Ben and Zara.")
    tab.click("Merge them")
    expect tab.is_visible("Both families have a child called Zara. Nothing was merged.")
  })
}

test "a declaration covers the merged family, with its note and date, and stays private" {
  play(() => {
    school = misspelt_school()
    school.ann.client.send(school.ann.declaring("Marsch", note: "neighbours"))
    made_at = school.registrar.send(Server.alerts.declarations())[0].made_at
    merge(school)
    if each(false, true) {
      kill()
      start([])
    }

    expect surnames(school) == ["Marsh"] and alerted(school).is_empty()
    expect families_shown(school.ann) == [("Marsh", "Ben (Oak), Zara (Yew)", some("neighbours"))]
    expect families_shown(school.di) == [("Marsh", "Ben (Oak), Zara (Yew)", none)]
    expect school.registrar.send(Server.alerts.declarations()).map(it => it.made_at) == [made_at]
    expect_kept_off_both(school, school.ann)
    school.bo.takes(school.yew, :chair)
  })
}

test "a merge releases those who knew either family from the other's panels" {
  play(() => {
    school = misspelt_school()
    school.ann.declares("Marsch")
    school.ann.takes(school.oak, :chair)
    school.bo.declares("Marsh")
    school.bo.takes(school.yew, :chair)
    merge(school)

    expect alerted(school) == [
      Alerted { title: "Ann, Marsh, Oak", released: :chair },
      Alerted { title: "Bo, Marsh, Yew", released: :chair },
    ]
    [oak, _, yew] = school.registrar.send(Server.grid.whole()).columns else never
    for column in [oak, yew] {
      expect column.empty_duties.has(:chair) and column.appeal_chairs == ["Cy"]
    }
  })
}

test "a merge goes through though it leaves no appeal chair, and says so" {
  play(() => {
    school = misspelt_school()
    for senior in [school.ann, school.bo] { senior.declares("Marsch") }
    school.cy.declares("Marsh")
    merge(school)
    expect alerted(school) == [
      Alerted { title: "Bo, Marsh, Oak", shortage: :no_chair },
      Alerted { title: "Cy, Marsh, Yew", shortage: :no_chair },
    ]
  })
}

test "the registrar finds a declared family that has no applicant left, and merges it"
    with test_tabs {
  play(() => {
    school = misspelt_school()
    school.ann.declares("Marsch")
    school.bo.declares("Marsh")
    school.registrar.send(
      Server.applicants.add(school.elm.id, child("Cal Undeclared", parents: "Pat"))
    )
    for panel in [school.elm, school.yew] { remove_last_child(school, panel.id) }
    school.registrar.send(Server.applicants.add(school.yew.id, child("Zara Marsh", parents: "Pat")))
    school.ann.takes(school.yew, :chair)

    tab = school.registrar.open_tab("/declarations")
    expect tab.count(css(".childless li")) == 1
    tab.click("Correct Marsch (Pat)")
    tab.type("Family name", "March")
    tab.click("Save family")
    tab.click("Correct March (Pat)")
    tab.type("Family name", "marsh")
    tab.click("Save family")
    expect tab.has_text(css("[role=alertdialog]"), "March (Pat) has no applicant.")
    tab.click("Merge them")

    expect tab.texts(css("article h3, article p"))
      == ["Ann knows the Marsh family", "Yew: Their place as chair was released."]
    expect tab.count(css(".childless, dialog")) == 0
    expect_kept_off_both(school, school.ann)
  })
}

test "whoever declared both keeps the earlier, and an old list still declares the merged family" {
  play(() => {
    school = misspelt_school()
    (first, second) = each(("Marsch", "Marsh"), ("Marsh", "Marsch"))
    school.ann.client.send(school.ann.declaring(first, note: "neighbours"))
    school.ann.client.send(school.ann.declaring(second, note: "cousins"))
    from_old_list = school.di.declaring("Marsch")
    merge(school)
    expect school.registrar.send(Server.alerts.declarations()).map(it => it.note) == ["neighbours"]

    school.di.client.send(from_old_list)
    expect_kept_off_both(school, school.di)
  })
}

test "an old list still works after a second merge and a restart" {
  play(() => {
    school = misspelt_school()
    school.registrar.send(Server.applicants.add(school.elm.id, child("Cal March", parents: "Pat")))
    from_old_list = school.di.declaring("Marsch")
    school.registrar.send(merging(school, from: "Marsch", into: "March"))
    school.registrar.send(merging(school, from: "March", into: "Marsh"))
    kill()
    start([])
    school.di.client.send(from_old_list)
    expect_kept_off_both(school, school.di)
  })
}

test "a note that's being typed isn't lost when its family is merged" with test_tabs {
  play(() => {
    school = misspelt_school()
    tab = school.di.client.open_tab("/families")
    tab.click("I know them: Marsch, Pat")
    tab.type("How do you know them? (optional)", "neighbours")
    merge(school)
    expect becomes_true(5s, () => tab.count(css("tbody tr")) == 1)
    tab.click("Declare")
    expect families_shown(school.di) == [("Marsh", "Ben (Oak), Zara (Yew)", some("neighbours"))]
    expect tab.count(css("dialog")) == 0
  })
}

// Ann's mistaken declaration is the earlier, so it's the one that now stands for her true one too.
test "a strike-out from before a merge is turned back, and loses no connection" {
  play(() => {
    school = misspelt_school()
    (mistaken, known) = each(("Marsch", "Marsh"), ("Marsh", "Marsch"))
    school.ann.declares(mistaken)
    seen = Seen.of(school.registrar.send(Server.alerts.declarations())[0])
    school.ann.declares(known)
    merge(school)
    expect school.registrar.send(Server.alerts.strike_out(seen)) fails e
      and e.message.contains("has been merged")
    expect_kept_off_both(school, school.ann)
  })
}

test "a merge is refused if both families have a Ben, or if a teacher asks for it" {
  play(() => {
    school = misspelt_school()
    ben = each("Ben", "BEN")
    school.registrar.send(
      Server.applicants.add(school.yew.id, child("{ben} Marsch", parents: "Pat"))
    )
    expect merge(school) fails e
      and e.message == "Both families have a child called {ben}. Nothing was merged."
    expect surnames(school) == ["Marsh", "Marsch"]

    remove_last_child(school, school.yew.id)
    expect school.ann.client.send(merging(school)) fails e and e.kind is :forbidden
    merge(school)
    expect surnames(school) == ["Marsh"]
  })
}

test "a merge is turned back if either family's names or children have changed" {
  play(() => {
    school = misspelt_school()
    (registrar, confirming) = (school.registrar, merging(school))
    (i, panel) = each((0, school.oak), (1, school.yew))
    family = registrar.send(Server.applicants.families())[i]
    match each("added", "removed", "renamed") {
      "added" => registrar.send(
        Server.applicants.add(panel.id, child("Cal {family.names.surname}", parents: "Pat"))
      )
      "removed" => remove_last_child(school, panel.id)
      else => {
        change = Edit.of(family.names, Family { ..family.names, parents: "Sam" })
        _ = registrar.send(Server.applicants.correct_family(family.id, change))
      }
    }

    expect registrar.send(confirming) fails e and e.message.contains("has just changed")
    expect surnames(school).size == 2
  })
}

test "children stay on panels that have sat, and a place that's released there still counts" {
  play(() => {
    school = misspelt_school()
    school.edits_profile("Ann", it => { it.cap = 1 })
    (declared, held) = each(("Marsch", school.oak), ("Marsh", school.yew))
    school.ann.declares(declared)
    school.ann.takes(held, :chair)
    wait(48h)
    merge(school)

    expect alerted(school)
      == [Alerted { title: "Ann, Marsh, {held.details.name}", released: :chair }]
    whole = school.registrar.send(Server.grid.whole())
    expect whole.columns.map(it => it.applicants.join(", ")) == ["Ben Marsh", "", "Zara Marsh"]
    row = whole.rows.first_where(it => it.id == school.ann.id) else never
    expect row.load == 1 and row.cells.count(it => it.standing is :sat) == 1
  })
}

test "a merge, a declaration of the old family and a sign-up can arrive in any order" {
  play(() => {
    school = misspelt_school()
    ann = school.ann
    requests = [
      (school.registrar, merging(school)),
      (ann.client, ann.declaring("Marsch", note: "neighbours")),
      (ann.client, scene.sign_up_call(ann, school.oak, :chair)),
    ]
    race(requests, replies => {
      expect statuses(replies) is [200, 200, 200 | 400]
      expect alerted(school).size == if replies[2].status() == 200 { 1 } else { 0 }
      expect families_shown(ann) == [("Marsh", "Ben (Oak), Zara (Yew)", some("neighbours"))]
      expect school.registrar.send(Server.grid.whole()).rows.all(row => row.load == 0)
    })
  })
}
