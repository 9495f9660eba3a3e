// Moving a child from one panel to another.
import calls { Edit, ExportCall, Seen }
import test_tabs { BrowserTab, css }
import server/scenarios { anonymous, becomes_true, kill, move_clock, start, wait }
import ../share/duty { Duty }
import ./alerts { ListedDeclaration }
import ./appeals
import ./applicants
import ./board
import ./grid { Column }
import ./main { play }
import ./places
import ./scene { School, booking, child, crowded_school, put_off_oak, race, rescheduling, statuses }
import ./sitting { Details, Sitting }
import ./timetable

with scenarios

fn transfer(school: School, name: Str, from: Sitting, to: Sitting) -> ExportCall<()> {
  Server.applicants.move(school.child_id(name, from), from.id, Seen.of(to))
}

fn move_child(school: School, name: Str, from: Sitting, to: Sitting) {
  school.registrar.send(transfer(school, name, from, to))
}

fn column(school: School, panel: Sitting) -> Column {
  columns = school.registrar.send(Server.grid.whole()).columns
  columns.first_where(it => it.sitting.id == panel.id) else never
}

fn children(school: School, panel: Sitting) -> List<Text> { column(school, panel).applicants }

// Returns the words of a refusal, which has to leave the whole grid as it was.
fn refusal(school: School, call: ExportCall<()>) -> Text {
  before = school.registrar.send(Server.grid.whole())
  school.registrar.send(call) catch error {
    expect school.registrar.send(Server.grid.whole()) == before
    return error.message
  }

  "It went through."
}

test "a child goes last and keeps their family, while their sister and the emptied panel stay" {
  play(() => {
    school = crowded_school()
    School { registrar, oak, yew, elm, .. } = school
    registrar.send(Server.applicants.add(oak.id, child("Mia Marsh")))
    [ben, ada, mia] = registrar.send(Server.applicants.group(oak.id)) else never
    [cal] = registrar.send(Server.applicants.group(yew.id)) else never
    move_child(school, "Ben Marsh", oak, yew)
    expect registrar.send(Server.applicants.group(oak.id)) == [ada, mia]
    expect registrar.send(Server.applicants.group(yew.id)) == [cal, ben]
    expect ben.family == mia.family

    move_child(school, "Cal Singh", yew, oak)
    move_child(school, "Ben Marsh", yew, elm)
    expect children(school, oak) == ["Ada Okafor", "Mia Marsh", "Cal Singh"]
    expect children(school, elm)[11..] == ["Ben Marsh"] and children(school, yew).is_empty()
    expect school.bo.client.send(Server.board.mine()).own.map(it => (it.sitting, it.duty))
      == [(yew, Duty.chair)]
  })
}

test "a declaration follows the child, and its declarer is back in the old panel's reserve" {
  play(() => {
    school = crowded_school()
    School { registrar, ed, oak, yew, .. } = school
    ed.client.send(ed.declaring("Marsh", note: "neighbours"))
    [was] = registrar.send(Server.alerts.declarations()) else never
    expect (was.note, was.panels) == ("neighbours", "Oak")
    move_clock(1h)
    move_child(school, "Ben Marsh", oak, yew)
    expect registrar.send(Server.alerts.declarations())
      == [ListedDeclaration { ..was, panels: "Yew" }]
    expect column(school, oak).appeal_others == ["Di", "Ed"]
    expect column(school, yew).appeal_others == ["Di"]
    ed.takes(oak, :observer)
  })
}

test "a move that leaves a group's appeals short goes through, and raises no alert" with test_tabs {
  play(() => {
    school = crowded_school()
    school.ann.declares("Singh")
    school.cy.declares("Okafor")
    tab = school.registrar.open_tab("/grid?panel={school.yew.id}")
    move_child(school, "Ada Okafor", school.oak, school.yew)
    expect school.registrar.send(Server.alerts.waiting()).is_empty()
    expect column(school, school.yew).shortage == :no_chair
    expect becomes_true(5s, () => tab.is_visible("Short for appeals: Yew"))
    expect tab.is_visible("No senior colleague is left to chair its appeals.")

    move_child(school, "Ada Okafor", school.yew, school.elm)
    expect school.registrar.send(Server.grid.whole()).columns.all(it => it.shortage is none)
    expect becomes_true(5s, () => not tab.screen().contains("Short for appeals"))
  })
}

test "a child isn't moved to a panel on which someone has declared their family" {
  play(() => {
    school = crowded_school()
    School { oak, yew, ed, .. } = school
    ed.takes(yew, each(Duty.interviewer, Duty.observer))
    ed.declares("Marsh")
    expect refusal(school, transfer(school, "Ben Marsh", oak, yew))
      == "Ed is on Yew, and has declared that family. Release their place first."
    school.registrar.send(Server.places.give_up(ed.id, yew.id))
    move_child(school, "Ben Marsh", oak, yew)
  })
}

const elm_is_full = "Elm is full. A panel can interview up to 12 applicants."

test "adding a child and moving one are refused for the same reasons, each in its own words" {
  play(() => {
    school = scene.quiet_school()
    School { registrar, ann, oak, elm, .. } = school
    for n in 0..12 {
      registrar.send(Server.applicants.add(elm.id, child("Kit Other{n}", parents: "Pat")))
    }

    ann.declares("Marsh")
    ann.takes(elm, :chair)
    requests = [
      Server.applicants.add(elm.id, child("Ben Marsh", parents: "Pat")),
      Server.applicants.add(elm.id, child("Zara Marsh", parents: "Pat")),
      transfer(school, "Ben Marsh", oak, elm),
    ]

    limit = "A panel can interview up to 12 applicants."
    expect requests.map(call => refusal(school, call)) == [limit, limit, elm_is_full]
    registrar.send(Server.applicants.remove(elm.id, school.child_id("Kit Other0", elm)))
    expect requests.map(call => refusal(school, call)) == [
      "Ben Marsh is already with Oak.",
      "Ann is on this panel, and has declared that family. Release their place first.",
      "Ann is on Elm, and has declared that family. Release their place first.",
    ]
  })
}

test "of two children who are moved to the last space together, one stays where they were" {
  play(() => {
    school = crowded_school()
    School { registrar, oak, yew, elm, .. } = school
    names = ["Ben Marsh", "Ada Okafor"]
    race(names.map(name => (registrar, transfer(school, name, oak, elm))), replies => {
      winner = replies.find_where(reply => reply.status() == 200) else never
      expect replies[1 - winner].text_at("message") == elm_is_full
      expect children(school, elm)[11..] == [names[winner]]
      expect children(school, oak) == [names[1 - winner]]
    })

    expect refusal(school, transfer(school, "Cal Singh", yew, elm)) == elm_is_full
    expect children(school, yew) == ["Cal Singh"]
  })
}

test "a child who is moved to two panels together ends up on one" {
  play(() => {
    school = crowded_school()
    panels = [school.yew, school.elm]
    requests = panels.map(to => (school.registrar, transfer(school, "Ben Marsh", school.oak, to)))
    race(requests, replies => {
      expect statuses(replies).sorted() == [200, 400]
      expect children(school, school.oak) == ["Ada Okafor"]
      for i, panel in panels {
        expect children(school, panel).has("Ben Marsh") == (replies[i].status() == 200)
      }
    })
  })
}

test "a move races a sign-up by someone who knows the family, and just one succeeds" {
  play(() => {
    school = crowded_school()
    school.ed.declares("Marsh")
    requests = [
      (school.registrar, transfer(school, "Ben Marsh", school.oak, school.yew)),
      (school.registrar, scene.sign_up_call(school.ed, school.yew, :observer)),
    ]

    race(requests, replies => { expect statuses(replies).sorted() == [200, 400] })
  })
}

test "a child is moved once, even if the server crashes or its disk fails" {
  play(() => {
    school = crowded_school()
    call = transfer(school, "Ben Marsh", school.oak, school.yew)
    same_call = school.registrar.with_header("idempotency-key", "the-move")
    _ = simulate(() => same_call.post_call(call))
    same_call.send(call)
    expect children(school, school.oak) == ["Ada Okafor"]
    expect children(school, school.yew) == ["Cal Singh", "Ben Marsh"]
  })
}

test "a move is turned back if the new panel has changed, or the child has left the old one" {
  play(() => {
    school = crowded_school()
    School { registrar, oak, yew, elm, .. } = school
    ben = school.child_id("Ben Marsh", oak)
    details = registrar.send(rescheduling(yew, "2027-03-11", "09:00", "10:00"))
    expect refusal(school, Server.applicants.move(ben, oak.id, Seen.of(yew)))
      == "That panel's details have just changed. Check them, and try again."
    expect refusal(school, Server.applicants.move(ben, oak.id, Seen.of(oak)))
      == "Ben Marsh is already with Oak."

    move_child(school, "Ben Marsh", oak, elm)
    thursday = Sitting { id: yew.id, details }
    expect refusal(school, Server.applicants.move(ben, oak.id, Seen.of(thursday)))
      == "That child is no longer with Oak."
    expect children(school, elm).last() == "Ben Marsh"
  })
}

test "removing a child is turned back if they've been moved since, but not if they've gone" {
  play(() => {
    school = crowded_school()
    School { registrar, oak, yew, .. } = school
    ben = school.child_id("Ben Marsh", oak)
    move_child(school, "Ben Marsh", oak, yew)
    expect refusal(school, Server.applicants.remove(oak.id, ben))
      == "That child has just been moved to Yew."

    for panel in [yew, yew, oak] { registrar.send(Server.applicants.remove(panel.id, ben)) }
    expect children(school, yew) == ["Cal Singh"]
  })
}

test "only the registrar moves a child, and she can do it between subjects" {
  play(() => {
    school = crowded_school()
    was = school.yew.details
    change = Edit.of(was, Details { ..was, subject: :english })
    details = school.registrar.send(Server.timetable.update(school.yew.id, change))
    call = transfer(school, "Ada Okafor", school.oak, Sitting { id: school.yew.id, details })
    expect school.di.client.send(call) fails e and e.kind is :forbidden
    expect anonymous().send(call) fails e and e.kind is :signed_out
    school.registrar.send(call)
  })
}

test "a panel that has begun neither gains nor loses a child, even once it's put off" {
  play(() => {
    school = crowded_school()
    School { oak, yew, elm, .. } = school
    move_clock(24h * 7)
    for call in [transfer(school, "Ben Marsh", oak, yew), transfer(school, "Cal Singh", yew, oak)] {
      expect refusal(school, call) == "Oak has begun, so its group is closed."
    }

    put_off_oak(school)
    later = column(school, oak).sitting
    for call in [
      transfer(school, "Ben Marsh", oak, yew),
      transfer(school, "Cal Singh", yew, later),
    ] {
      expect refusal(school, call) == "Oak has sat, so its group is closed."
    }

    move_child(school, "Cal Singh", yew, elm)
  })
}

test "a moved child's appeal is barred to the panel that saw them, and not the one that they left" {
  play(() => {
    school = crowded_school()
    move_child(school, "Ben Marsh", school.oak, school.yew)
    move_clock(24h * 8 + 1h)
    bens = school.lodges(school.yew, "Ben Marsh", booking("2027-03-15", "09:00", "10:00"))
    expect school.registrar.send(Server.appeals.list()).map(it => (it.child, it.panel))
      == [("Ben Marsh", "Yew")]
    expect school.seats_on(bens).0 == "offers Ann Cy"
  })
}

// ## The page

fn open_move(school: School, name: Str, from: Sitting) -> BrowserTab {
  tab = school.registrar.open_tab("/timetable/{from.id}")
  tab.click("Move {name}")
  tab
}

fn refusal_on(tab: BrowserTab) -> List<Text> { tab.texts(css("dialog [role=alert]")) }

test "the registrar moves a child from the keyboard, and open pages follow" with test_tabs {
  play(() => {
    school = crowded_school()
    timetable_tab = school.registrar.open_tab("/timetable")
    dis_tab = school.di.client.open_tab("/")
    tab = school.registrar.open_tab("/timetable/{school.oak.id}")
    tab.press_in("Correct Ben Marsh's family", "tab")
    expect tab.is_focused("Move Ben Marsh")
    tab.press("enter")
    expect tab.texts(css("dialog li small")) == [
      "Tue 9 Mar, 09:00–10:00 · Maths · 1 child",
      "Wed 10 Mar, 09:00–10:00 · Maths · 11 children",
    ]
    expect tab.is_focused("Move here, to Yew")
    tab.press("tab")
    expect tab.is_focused("Move here, to Elm")
    tab.press("escape")
    expect tab.is_focused("Move Ben Marsh")

    wait(1s)  // Any sooner would be taken for a double press.
    for _ in 0..2 { tab.press("enter") }
    expect tab.is_visible("Ben Marsh is now with Yew.") and tab.count(css("dialog")) == 0
    expect tab.texts(css(".applicants small")) == ["Child of Pat Okafor"]
    expect tab.is_focused(css(".applicants"))

    groups: List<Text> = ["Ada Okafor", "Cal Singh, Ben Marsh"]
    expect becomes_true(5s, () => timetable_tab.texts(css("tbody td:last-child"))[..2] == groups)
    expect becomes_true(5s, () => dis_tab.texts(css(".group"))[..2] == groups)

    kill()
    start([])
    dis_tab.reload()
    expect dis_tab.texts(css(".group"))[..2] == groups
    expect [school.oak, school.yew].map(panel => children(school, panel).join(", ")) == groups
    for (chair, panel) in [(school.ann, school.oak), (school.bo, school.yew)] {
      mine = chair.client.send(Server.board.mine())
      expect mine.load == 1 and mine.own.map(it => (it.sitting, it.duty)) == [(panel, Duty.chair)]
    }
  })
}

test "a page that was opened before the new panel changed says so, and then moves" with test_tabs {
  play(() => {
    school = crowded_school()
    tab = open_move(school, "Ben Marsh", school.oak)
    _ = school.registrar.send(rescheduling(school.yew, "2027-03-11", "09:00", "10:00"))
    expect becomes_true(5s, () => tab.texts(css("dialog li small"))[1].starts_with("Thu 11 Mar"))

    // Elm is first now, but Enter mustn't send him there.
    expect tab.is_focused("Move here, to Yew")
    tab.press("enter")
    expect tab.has_text(css("dialog [role=alert]"), "this has changed since you opened it")
    expect children(school, school.yew) == ["Cal Singh"]

    wait(1s)
    tab.click("Move here, to Yew")
    expect children(school, school.yew) == ["Cal Singh", "Ben Marsh"]
  })
}

test "a panel that leaves the list and comes back doesn't take the focus" with test_tabs {
  play(() => {
    school = crowded_school()
    today = school.registrar.send(rescheduling(school.yew, "2027-03-01", "09:30", "10:00"))
    tab = open_move(school, "Ben Marsh", school.oak)
    tab.press("tab")
    move_clock(30m)
    wait(5s)
    expect tab.count(css("dialog li")) == 1
    yew = Sitting { id: school.yew.id, details: today }
    _ = school.registrar.send(rescheduling(yew, "2027-03-09", "09:00", "10:00"))
    expect becomes_true(5s, () => tab.count(css("dialog li")) == 2)
    expect tab.is_focused("Move here, to Elm")
  })
}

test "if the panel that has the focus is deleted, Enter moves nobody" with test_tabs {
  play(() => {
    school = scene.quiet_school()
    registrar = school.registrar
    tab = open_move(school, "Ben Marsh", school.oak)
    expect tab.is_focused("Move here, to Yew")
    yew = registrar.send(Server.timetable.one(school.yew.id))
    registrar.send(Server.timetable.delete(Seen.of(yew)))
    wait(5s)
    tab.press("enter")
    expect tab.count(css("dialog li")) == 1 and tab.is_visible("Move here, to Elm")
    expect children(school, school.oak) == ["Ben Marsh"]
  })
}

test "the dialog stays to say that the child has left, or that a group is full" with test_tabs {
  play(() => {
    school = crowded_school()
    bens_tab = open_move(school, "Ben Marsh", school.oak)
    cals_tab = open_move(school, "Cal Singh", school.yew)
    move_child(school, "Ben Marsh", school.oak, school.elm)
    expect becomes_true(5s, () => bens_tab.count(css(".applicants li")) == 1)
    bens_tab.click("Move here, to Yew")
    expect refusal_on(bens_tab) == ["That child is no longer with Oak."]

    expect cals_tab.texts(css("dialog li small"))[1].ends_with("12 children")
    cals_tab.click("Move here, to Elm")
    expect refusal_on(cals_tab) == [elm_is_full]
    expect children(school, school.yew) == ["Cal Singh"]
  })
}

test "a panel that has begun isn't offered, and its children have no Move" with test_tabs {
  play(() => {
    school = crowded_school()
    move_clock(24h * 7)
    expect open_move(school, "Cal Singh", school.yew).texts(css("dialog li small"))
      == ["Wed 10 Mar, 09:00–10:00 · Maths · 11 children"]
    tab = school.registrar.open_tab("/timetable/{school.oak.id}")
    expect tab.texts(css(".applicants button")) == ["Correct", "Correct"]

    move_clock(24h)
    expect open_move(school, "Kit Other0", school.elm).is_visible("No other panel is coming up.")

    _ = school.registrar.send(rescheduling(school.oak, "2027-03-12", "09:00", "10:00"))
    tab.reload()
    expect tab.texts(css(".applicants button")) == ["Correct", "Correct"]
  })
}
