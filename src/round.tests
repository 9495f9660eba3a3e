import test_tabs { css }
import server/scenarios { TestClient, anonymous, checkpoint, move_clock, wait }
import ./account { mailed_code, signed_in }
import ./alerts
import ./appeals
import ./board
import ./grid
import ./main { play }
import ./people { joined, listed }
import ./reset
import ./scene
import ./timetable

with scenarios

pub fn sample_teacher(teacher: sample.Teacher) -> TestClient {
  (registrar, since) = (signed_in("registrar"), checkpoint())
  registrar.send(
    Server.people.invite(listed(registrar, teacher.full_name).profile, teacher.email())
  )
  code = mailed_code(teacher.name, since, domain: "school.example")
  anonymous().send(Server.reset.set_password(code, "a-password"))
  signed_in(teacher.name, domain: "school.example")
}

test "the sample loads once, with every place that it lists but the one that's released" {
  play(() => {
    registrar = signed_in("registrar")
    registrar.send(Server.round.load_sample())
    whole = registrar.send(Server.grid.whole())
    expect whole.rows.size == 14
      and whole.columns.size == 11
      and whole.rows.sum(row => row.load) == 18
    expect registrar.send(Server.alerts.waiting()).map(alert => alert.declarer) == ["Yusuf Idris"]
    expect sample_teacher(:duffy).send(Server.board.mine()).own.size == 2
    expect registrar.send(Server.round.load_sample()) fails e and e.message.contains("empty round")
  })
}

test "the sample has an appeal to fill, and another child who could appeal" with test_tabs {
  play(() => {
    tab = signed_in("registrar").open_tab("/")
    tab.click("Load a sample school")
    tab.click("1 hearing needs people")
    tab.click("Chair for Femi Adeyemi: Appoint")

    // Of the other seniors, Grace Eze sat on Ash, and two are on panels at that time.
    expect tab.texts(css("[role=menuitem]")) == ["Miriam Castellan", "Ravi Banerjee"]
    tab.click("Ravi Banerjee")
    expect tab.is_visible("Chair for Femi Adeyemi: Ravi Banerjee")
    expect signed_in("registrar").send(Server.appeals.appellants()).map(it => it.name)
      == ["Greta Brandt"]
  })
}

test "clearing a round that has sat keeps just the staff who have signed in" with test_tabs {
  play(() => {
    (registrar, _) = (signed_in("registrar"), joined("ann"))
    registrar.send(Server.round.load_sample())
    _ = sample_teacher(:duffy)
    move_clock(24h * 21)

    tab = registrar.open_tab("/timetable")
    tab.click("Clear this round")
    expect tab.is_disabled("Clear it")
    tab.type("Type “clear” to confirm", "clear")
    tab.click("Clear it")
    expect registrar.send(Server.people.list()).size == 3
    expect registrar.send(Server.alerts.declarations()).is_empty()
    expect registrar.send(Server.alerts.waiting()).is_empty()

    tab.click("Load a sample school")
    expect tab.count(css("tbody tr")) == 11 and registrar.send(Server.people.list()).size == 16
  })
}

test "clearing the sample doesn't delete a real round that has since replaced it" with test_tabs {
  play(() => {
    registrar = signed_in("registrar")
    registrar.send(Server.round.load_sample())
    (slow, quick) = (registrar.open_tab("/timetable"), registrar.open_tab("/timetable"))
    for tab in [slow, quick] {
      tab.click("Clear this round")
      tab.type("Type “clear” to confirm", "clear")
    }

    quick.click("Clear it")
    _ = scene.add_panel(registrar, "Oak", "2027-03-02", "09:00", "10:00", ["Ada Okafor"])

    wait(5s)
    slow.click("Clear it")
    expect registrar.send(Server.timetable.list()).map(it => it.applicants) == ["Ada Okafor"]
  })
}

test "the server refuses a late request to clear, even if the sample has been loaded again" {
  play(() => {
    registrar = signed_in("registrar")
    registrar.send(Server.round.load_sample())
    clearing = Server.round.clear(Seen.of(registrar.send(Server.round.current())))
    registrar.send(clearing)
    registrar.send(Server.round.load_sample())
    expect registrar.send(clearing) fails e and e.message.contains("has just changed")
  })
}
