import test_tabs { css }
import server/scenarios { TestClient, anonymous, checkpoint, wait }
import ./account { mailed_code, signed_in }
import ./main { play }
import ./people
import ./places
import ./reset
import ./scene { open_school }

// Returns someone whom the registrar has invited, and their account's id.
pub fn invited(profile: Profile) -> (TestClient, Text) {
  (registrar, since, name) = (signed_in("registrar"), checkpoint(), profile.name.lower_ascii())
  registrar.send(Server.people.invite(profile, "{name}@example.com"))
  anonymous().send(Server.reset.set_password(mailed_code(name, since), "a-password"))
  (signed_in(name), listed(registrar, profile.name).id)
}

pub fn joined(name: Str) -> TestClient { invited(Profile { name }).0 }

pub fn listed(registrar: TestClient, name: Str) -> Person {
  registrar.send(Server.people.list()).first_where(it => it.profile.name == name)
    else panic("not listed")
}

test "the registrar invites someone, edits them and disables them" with scenarios, test_tabs {
  play(() => {
    (tab, since) = (signed_in("registrar").open_tab("/staff"), checkpoint())
    tab.click("Invite someone")
    tab.type("Email", "ann@example.com")
    tab.type("Name", "Ann")
    tab.type("Teaches", "Maths")
    tab.click("Senior enough to chair")
    tab.click("Invite")
    anonymous().send(Server.reset.set_password(mailed_code("ann", since), "a-password"))
    ann = signed_in("ann")

    tab.click("Actions for Ann")
    tab.click("Edit")
    tab.type("Cap on places", "100")
    tab.click("Save")
    expect tab.is_visible("Choose a cap from 0 to 99.")
    tab.type("Cap on places", "5")
    tab.click("Save")
    expect tab.texts(css("tbody td"))[..6]
      == ["Ann", "ann@example.com", "Maths", "Senior", "5", "On the roster"]

    tab.click("Actions for Ann")
    tab.click("Disable account")
    tab.click("Disable")
    expect tab.texts(css("tbody td"))[5] == "Disabled"
    expect ann.send(Server.account.me()) fails e and e.kind is :signed_out
  })
}

test "someone who has left can't be put back on the roster until they're enabled" with scenarios {
  play(() => {
    (registrar, (_, id)) = (signed_in("registrar"), invited(Profile { name: "Ann" }))
    registrar.send(Server.people.disable(id))
    back_on = Edit.of(Profile { name: "Ann", is_on_roster: false }, Profile { name: "Ann" })
    expect registrar.send(Server.people.update(id, back_on)) fails e
      and e.message.starts_with("Enable")
    registrar.send(Server.people.enable(id))
    expect registrar.send(Server.people.update(id, back_on)).is_on_roster
  })
}

test "an invitation can be sent again or withdrawn, but not given to someone else" with scenarios {
  play(() => {
    registrar = signed_in("registrar")
    for _ in 0..2 {
      registrar.send(Server.people.invite(Profile { name: "Ann" }, "ann@example.com"))
    }

    expect registrar.send(Server.people.invite(Profile { name: "Bo" }, "ann@example.com")) fails e
      and e.message == "Ann already has that address."
    registrar.send(Server.people.withdraw(listed(registrar, "Ann").id))
    expect registrar.send(Server.people.list()).size == 1
  })
}

test "a teacher can't raise their own cap or role" with scenarios {
  play(() => {
    (ann, id) = invited(Profile { name: "Ann" })
    raised = Edit.of(Profile { name: "Ann" }, Profile { name: "Ann", cap: 9 })
    expect ann.send(Server.people.update(id, raised)) fails e and e.kind is :forbidden
    expect ann.send(Server.people.set_role(id, :registrar)) fails e and e.kind is :forbidden
  })
}

test "a registrar's successor can disable her, but not themselves" with scenarios {
  play(() => {
    ((ann, ann_id), first) = (invited(Profile { name: "Ann" }), signed_in("registrar"))
    first.send(Server.people.set_role(ann_id, :registrar))
    ann.send(Server.people.disable(listed(ann, "Registrar").id))
    expect first.send(Server.people.list()) fails e and e.kind is :signed_out
    expect ann.send(Server.people.disable(ann_id)) fails e and e.kind is :forbidden
  })
}

test "a profile can't be changed so that it no longer suits someone's places" with scenarios {
  play(() => {
    school = open_school()
    school.ann.takes(school.oak, :chair)
    school.ann.takes(school.yew, :interviewer)
    was = listed(school.registrar, "Ann").profile
    for (changed, reason) in [
      (Profile { ..was, cap: 1 }, "already holds 2 places"),
      (Profile { ..was, is_senior: false }, "place on Oak"),
      (Profile { ..was, subject: none }, "place on Yew"),
      (Profile { ..was, is_on_roster: false }, "wouldn't qualify"),
    ] {
      expect school.registrar.send(
        Server.people.update(school.ann.id, Edit.of(was, changed))
      ) fails e and e.message.contains(reason)
    }
  })
}

test "a leaver's coming places are released, and those that have sat stay on record"
    with scenarios {
  play(() => {
    school = open_school()
    registrar = school.registrar
    registrar.send(Server.people.invite(Profile { name: "Flo" }, "flo@example.com"))
    flo = listed(registrar, "Flo").id
    for panel in [school.oak, school.yew] {
      registrar.send(Server.places.sign_up(flo, calls.Seen.of(panel), :observer))
    }

    wait(24h)

    expect registrar.send(Server.people.withdraw(flo)) fails e
      and e.message.contains("stay on record")
    expect school.ed.takes(school.yew, :observer) fails _
    registrar.send(Server.people.disable(flo))
    school.ed.takes(school.yew, :observer)
    expect registrar.send(Server.people.withdraw(flo)) fails e
      and e.message.contains("stay on record")
  })
}

test "a stand-in can't be withdrawn, and so can't come back under a new id" with scenarios {
  play(() => {
    school = open_school()
    registrar = school.registrar
    registrar.send(Server.people.invite(Profile { name: "Flo" }, "flo@example.com"))
    flo = listed(registrar, "Flo").id
    wait(24h)
    registrar.send(Server.places.record_stand_in(flo, school.oak.id))
    expect registrar.send(Server.people.withdraw(flo)) fails e
      and e.message.contains("stay on record")
  })
}
