import calls { Edit, Seen }
import json
import test_tabs { css }
import server/scenarios { anonymous, checkpoint, kill, move_clock, start, wait }
import server/two_worlds
import ./applicants
import ./board { places_on }
import ./colleague { Profile }
import ./grid
import ./main { play }
import ./people
import ./places
import ./scene {
  School, Teacher, child, clear_round, misspelt_school, open_school, put_off_oak, race, statuses,
}
import ./sitting { Sitting }
import ./timetable
import ./alerts

with scenarios

test "a teacher declares a family, and loses their places on both twins' panels" with test_tabs {
  play(() => {
    school = open_school()
    for panel in [school.oak, school.yew] { school.ann.takes(panel, :chair) }
    tab = school.ann.client.open_tab("/families")
    expect tab.texts(css("tbody td:nth-child(3)"))
      == ["Ben (Oak)", "Ada (Oak), Obi (Yew)", "Cal (Elm)"]

    tab.click("I know them: Okafor, Pat Okafor")
    expect tab.is_visible("This releases your place on Oak and Yew.")
    tab.type("How do you know them? (optional)", "Neighbours")
    tab.click("Declare")
    expect tab.texts(css("tbody td:nth-child(4)"))
      == ["I know them", "Declared Neighbours", "I know them"]
    tab.click("I know them: Singh, Pat Singh")
    expect not tab.has_text(css("dialog"), "releases")

    tab.visit("/panels")
    expect tab.is_visible("0 of 2") and places_on(tab, "Yew")[0] == "You know a family"
    expect places_on(tab, "Elm")[0] == "Sign up"
  })
}

test "an applicant can't be put before someone who has declared their family" {
  play(() => {
    school = open_school()
    school.ann.declares("Marsh")
    school.ann.takes(school.elm, :chair)
    expect school.registrar.send(Server.applicants.add(school.elm.id, child("Zara Marsh"))) fails e
      and e.message.starts_with("Ann is on this panel, and has declared that family.")
  })
}

test "a declaration that races a sign-up wins, whichever arrives first" {
  play(() => {
    school = open_school()
    ann = school.ann
    requests = [
      (school.registrar, scene.sign_up_call(ann, school.oak, :chair)),
      (ann.client, ann.declaring("Marsh")),
    ]
    race(requests, replies => {
      expect replies[1].status() == 200 and ann.client.send(Server.board.mine()).own.is_empty()
    })
  })
}

test "a sign-up that races a colleague's declaration is refused, or the shortage is reported" {
  play(() => {
    school = open_school()
    school.ann.takes(school.oak, :chair)
    requests = [
      (school.bo.client, scene.sign_up_call(school.bo, school.oak, :observer)),
      (school.cy.client, school.cy.declaring("Marsh")),
    ]
    race(requests, replies => {
      effects = school.registrar.send(Server.alerts.waiting()).flat_map(alert => copy alert.effects)
      if effects.is_empty() {
        expect statuses(replies) == [400, 200]
      } else {
        expect statuses(replies) == [200, 200]
          and effects.map(it => it.shortage) is [some(:no_chair)]
      }
    })
  })
}

test "a place that's released once its panel has begun still counts toward the cap" with test_tabs {
  play(() => {
    school = misspelt_school()
    school.edits_profile("Ann", it => { it.cap = 1 })
    school.ann.takes(school.oak, :chair)
    wait(24h)
    school.ann.declares("Marsh")
    expect school.ann.takes(school.yew, :chair) fails e
      and e.message == "You have reached the cap on places."

    grid = school.registrar.open_tab("/grid")
    expect grid.texts(css("tbody .load"))[0] == "1/1" and grid.is_visible("1 at their cap")
    tab = school.ann.client.open_tab("/panels")
    expect tab.count(css(".own li")) == 0 and places_on(tab, "Yew")[0] == "You're at your cap"
    expect tab.is_visible("1 of 1") and tab.count(css(".load-bar .used")) == 1
    expect tab.is_visible("That includes 1 place released after you had sat.")
  })
}

test "that place counts through a strike-out, a new date and a restart, until the round is cleared" {
  play(() => {
    school = misspelt_school()
    school.edits_profile("Ann", it => { it.cap = 1 })
    (registrar, ann) = (school.registrar, school.ann)
    ann.takes(school.oak, :chair)
    wait(24h)
    if each(true, false) {
      ann.declares("Marsh")
      put_off_oak(school)
    } else {
      put_off_oak(school)
      ann.declares("Marsh")
    }

    registrar.send(
      Server.alerts.strike_out(Seen.of(registrar.send(Server.alerts.declarations())[0]))
    )
    kill()
    start([])
    mine = ann.client.send(Server.board.mine())
    expect mine.load == 1 and mine.own.is_empty()
    lower_cap = Edit.of(mine.profile, Profile { ..mine.profile, cap: 0 })
    expect registrar.send(Server.people.update(ann.id, lower_cap)) fails e
      and e.message.contains("over that cap")

    clear_round(registrar)
    expect ann.client.send(Server.board.mine()).load == 0
  })
}

test "a place that's released before its panel begins no longer counts" {
  play(() => {
    school = misspelt_school()
    school.edits_profile("Ann", it => { it.cap = 1 })
    school.ann.takes(school.oak, :chair)
    school.ann.declares("Marsh")
    wait(24h)
    expect school.registrar.send(Server.grid.whole()).rows.all(row => row.load == 0)
    school.ann.takes(school.yew, :chair)
  })
}

fn load_of(teacher: Teacher) -> Int { teacher.client.send(Server.board.mine()).load }

// Oak begins with Ann in the chair, and perhaps Di standing in, and is then put off for a week.
fn sit_and_put_off(school: School, with_stand_in: Bool) -> Sitting {
  school.ann.takes(school.oak, :chair)
  move_clock(24h)
  if with_stand_in {
    school.registrar.send(Server.places.record_stand_in(school.di.id, school.oak.id))
  }

  put_off_oak(school)
  school.registrar.send(Server.timetable.one(school.oak.id)).sitting
}

test "declaring uses up the cap of whoever has held a place since sitting, but not a stand-in's" {
  play(() => {
    school = scene.quiet_school()
    school.edits_profile("Di", it => { it.cap = 1 })
    School { registrar, ann, di, .. } = school
    oak = sit_and_put_off(school, with_stand_in: true)
    di.takes(oak, :observer)
    di.declares("Marsh")
    expect load_of(di) == 0
    di.takes(school.yew, :observer)

    registrar.send(
      Server.alerts.strike_out(Seen.of(registrar.send(Server.alerts.declarations())[0]))
    )
    column = registrar.send(Server.grid.whole()).columns.last() else never
    expect column.sitting == oak and column.appeal_others == ["Ed"]

    for has_declared in [false, true] {
      kill()
      start([])
      expect load_of(ann) == 1 and ann.places().is_empty() == has_declared
      ann.declares("Marsh")
    }
  })
}

test "a place that was given up and taken again only goes on counting once it's sat in again" {
  play(() => {
    school = scene.quiet_school()
    oak = sit_and_put_off(school, with_stand_in: false)
    school.ann.gives_up(oak)
    expect load_of(school.ann) == 0
    school.ann.takes(oak, :chair)

    has_begun_again = each(false, true)
    if has_begun_again { move_clock(24h * 7) }
    school.ann.declares("Marsh")
    expect load_of(school.ann) == if has_begun_again { 1 } else { 0 }
  })
}

test "all who met the children are reported to have sat, but only a place that was kept counts"
    with test_tabs {
  play(() => {
    school = scene.quiet_school()
    School { registrar, ann, di, ed, .. } = school
    ann.takes(school.oak, :chair)
    di.takes(school.oak, :observer)
    move_clock(24h)
    registrar.send(Server.places.record_stand_in(ed.id, school.oak.id))
    put_off_oak(school)
    oak = registrar.send(Server.timetable.one(school.oak.id)).sitting
    di.client.send(Server.places.move(di.id, oak.id, Seen.of(oak), :interviewer))
    ed.takes(oak, :observer)
    kill()
    start([])

    for teacher in [ann, di, ed] { teacher.declares("Marsh") }
    expect [ann, di, ed].map(teacher => load_of(teacher)) == [1, 0, 0]
    expect registrar.open_tab("/declarations").texts(css("article p"))
      == ["observer", "subject interviewer", "chair"].map(
        duty => "Oak: Their place as {duty} was released. They had already sat on this panel."
      )
  })
}

// The page's field stops at 500, so this calls the server as a script would.
test "a note may have 500 characters, however many bytes they take" {
  play(() => {
    school = scene.quiet_school()
    (registrar, ann) = (school.registrar, school.ann)
    [marsh] = registrar.send(Server.applicants.families()) else never
    too_long = json.fill(`{"family_id": ?, "note": ?}`, marsh.id, "é".repeat(501))
    expect ann.client.with_header("idempotency-key", "the-long-note")
      .post("/_calls/connections/declare", too_long)
      .contains("Keep the note to 500 characters.")
    expect registrar.send(Server.alerts.declarations()).is_empty()

    ann.client.send(ann.declaring("Marsh", note: "é".repeat(500)))
    expect registrar.send(Server.alerts.declarations()).map(it => it.note) == ["é".repeat(500)]
  })
}

test "the log shows who declared, but not the family or the note" {
  play(() => {
    school = open_school()
    school.ann.takes(school.oak, :chair)
    (declaring, since) = (school.ann.declaring("Marsh", note: "Neighbours"), checkpoint())
    school.ann.client.send(declaring)
    wait(5s)
    expect since.was_logged(school.ann.id)
    for secret in ["Marsh", "family_id", "Neighbours"] { expect not since.was_logged(secret) }
  })
}

// This route has too many arguments for the tests below to try by themselves.
fn pry_by_merger(school: School) {
  [okafor, marsh, _] = school.registrar.send(Server.applicants.families()) else never
  for outsider in [school.ed.client, anonymous()] {
    _ = outsider.post_call(Server.applicants.merger(okafor.id, marsh.names))
  }
}

// Each of these plays a scene twice, changing only the secret. A colleague and a visitor then make
// every call, and the test fails if any of their replies differ.
test "a colleague's screens don't show a declaration, even one that uses up the reserve" {
  set_time_limit(5m)
  two_worlds.run(
    play,
    worlds => {
      school = open_school()
      school.ann.takes(school.oak, :chair)
      for senior in [school.bo, school.cy] { senior.declares("Okafor") }
      wait(24h)
      declaring = school.ann.declaring("Okafor", note: "Neighbours")
      _ = worlds.secretly(
        owner: school.ann.client,
        outsiders: [school.ed.client, anonymous()],
        () => school.ann.client.post_call(declaring),
      )
      pry_by_merger(school)
    },
    except: ["POST /_calls/account/sign_in"],
  )  // Its reply is a session's random token.
}

test "to a colleague, a place that a declaration releases looks like one that was given up" {
  set_time_limit(5m)
  two_worlds.run(play, worlds => {
    school = open_school()
    ann = school.ann
    ann.takes(school.oak, :chair)
    declaring = ann.declaring("Marsh")
    _ = worlds.secretly_either(
      owner: ann.client,
      outsiders: [school.ed.client, anonymous()],
      () => ann.client.post_call(declaring),
      () => ann.client.post_call(Server.places.give_up(ann.id, school.oak.id)),
    )
    school.ed.takes(school.oak, :observer)
    school.ed.client.send(
      Server.places.move(school.ed.id, school.oak.id, calls.Seen.of(school.elm), :observer)
    )
    school.ed.declares("Marsh")
    pry_by_merger(school)
  })
}
