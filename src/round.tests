import calls { Edit }
import test_tabs { css }
import server/scenarios { TestClient, anonymous, checkpoint, kill, move_clock, start, wait }
import ./account { mailed_code, signed_in }
import ./alerts
import ./appeals
import ./board
import ./connections
import ./grid
import ./main { play }
import ./people { joined, listed }
import ./reset
import ./scene { clear_round }
import ./timetable

with scenarios

pub fn sample_teacher(teacher: sample.Teacher) -> TestClient {
  (registrar, since) = (signed_in("registrar"), checkpoint())
  registrar.send(
    Server.people.invite(listed(registrar, teacher.full_name).profile, teacher.email())
  )
  code = mailed_code(teacher.name, since, domain: "school.example")
  anonymous().send(Server.reset.set_password(code, "a-password"))
  signed_in(teacher.name, domain: "school.example")
}

test "the sample loads once, with every place that it lists but the one that's released" {
  play(() => {
    registrar = signed_in("registrar")
    registrar.send(Server.round.load_sample())
    whole = registrar.send(Server.grid.whole())
    expect whole.rows.size == 14
      and whole.columns.size == 11
      and whole.rows.sum(row => row.load) == 18
    expect registrar.send(Server.alerts.waiting()).map(alert => alert.colleague) == ["Yusuf Idris"]
    expect sample_teacher(:duffy).send(Server.board.mine()).own.size == 2
    expect registrar.send(Server.round.load_sample()) fails e and e.message.contains("empty round")
  })
}

test "README.md's example goes as it says" with test_tabs {
  play(() => {
    tab = signed_in("registrar").open_tab("/")
    tab.click("Load a sample school")
    expect tab.is_visible("12 places to fill")
    tab.press_in(scene.square("Helen Ashworth, Elm"), "right")  // Hazel is the next column.
    expect tab.texts(css(".appeals dd"))[0]
      == "Grace Eze, Helen Ashworth, Owen Duffy, Ravi Banerjee"
    tab.press("c")
    expect tab.is_visible("11 places to fill")
    expect tab.texts(css(".appeals dd"))[0] == "Grace Eze, Owen Duffy, Ravi Banerjee"
  })
}

test "the sample has an appeal to fill, and another child who could appeal" with test_tabs {
  play(() => {
    tab = signed_in("registrar").open_tab("/")
    tab.click("Load a sample school")
    tab.click("1 hearing needs people")
    tab.click("Chair for Femi Adeyemi: Appoint")

    // Of the other seniors, Grace Eze sat on Ash, and two are on panels at that time.
    expect tab.texts(css("[role=menuitem]")) == ["Miriam Castellan", "Ravi Banerjee"]
    tab.click("Ravi Banerjee")
    expect tab.is_visible("Chair for Femi Adeyemi: Ravi Banerjee")
    expect signed_in("registrar").send(Server.appeals.appellants()).map(it => it.name)
      == ["Greta Brandt"]
  })
}

test "clearing a round that has sat keeps just the school's own staff, and says so first"
    with test_tabs {
  play(() => {
    (registrar, _) = (signed_in("registrar"), joined("ann"))
    registrar.send(Server.round.load_sample())
    _ = sample_teacher(:duffy)
    move_clock(24h * 21)

    tab = registrar.open_tab("/timetable")
    tab.click("Clear this round")
    expect tab.has_text(css("dialog"), "the sample's invented teachers will go")
    expect tab.is_disabled("Clear it")
    tab.type("Type “clear” to confirm", "clear")
    tab.click("Clear it")
    expect staff_names(registrar) == ["Registrar", "ann"]
    expect registrar.send(Server.alerts.declarations()).is_empty()
    expect registrar.send(Server.alerts.waiting()).is_empty()

    tab.click("Load a sample school")
    expect tab.count(css("tbody tr")) == 11 and registrar.send(Server.people.list()).size == 16
  })
}

fn staff_names(registrar: TestClient) -> List<Text> {
  registrar.send(Server.people.list()).map(it => Text(it.profile.name)).sorted()
}

test "an invented teacher who has signed in goes with the round, and loses their access"
    with test_tabs {
  play(() => {
    school = scene.quiet_school()
    registrar = school.registrar
    clear_round(registrar)
    registrar.send(Server.round.load_sample())
    helen = sample_teacher(:ashworth)
    helens_tab = helen.open_tab("/families")
    expect helens_tab.is_visible("Abara")
    clear_round(registrar)
    if each(false, true) {
      kill()
      start([])
    }

    expect staff_names(registrar) == ["Ann", "Bo", "Cy", "Di", "Ed", "Registrar"]
    oak = scene.add_panel(registrar, "Oak", "2027-03-02", "09:00", "10:00", ["Ben Marsh"])
    for senior in [school.bo, school.cy] { senior.declares("Marsh") }
    expect school.ann.takes(oak, :chair) fails e and e.message.contains("too few uninvolved")

    wait(10s)
    expect not helens_tab.received_text().contains("Marsh")
    expect helens_tab.is_visible("Sign in") and not helens_tab.is_visible("Abara")
    expect helen.send(Server.connections.families()) fails e and e.kind is :signed_out
    signing_in = Server.account.sign_in(sample.Teacher.ashworth.email(), "a-password")
    expect anonymous().send(signing_in) fails e and e.message.contains("don't match an account")

    clear_round(registrar)
    registrar.send(Server.round.load_sample())
    expect staff_names(registrar).size == 6 + 14
    expect registrar.open_tab("/grid").is_visible("12 places to fill")
  })
}

test "an invented teacher who clears the round herself stays that time, off the roster" {
  play(() => {
    registrar = signed_in("registrar")
    registrar.send(Server.round.load_sample())
    helen = sample_teacher(:ashworth)
    registrar.send(Server.people.set_role(listed(registrar, "Helen Ashworth").id, :registrar))
    clear_round(helen)
    me = helen.send(Server.account.me())
    expect me.is_registrar and not me.is_on_roster
    expect staff_names(helen) == ["Helen Ashworth", "Registrar"]

    _ = scene.add_panel(registrar, "Oak", "2027-03-02", "09:00", "10:00", [])
    clear_round(registrar)
    expect staff_names(registrar) == ["Registrar"]
    expect helen.send(Server.account.me()) fails e and e.kind is :signed_out
  })
}

test "loading the sample again doesn't put her back on the roster" with test_tabs {
  play(() => {
    registrar = signed_in("registrar")
    registrar.send(Server.round.load_sample())
    registrar.send(Server.people.set_role(listed(registrar, "Helen Ashworth").id, :registrar))
    clear_round(sample_teacher(:ashworth))
    registrar.send(Server.round.load_sample())
    tab = registrar.open_tab("/grid")
    names = tab.texts(css("tbody .name"))
    expect names.size == 13 and not names.has("Helen Ashworth")
    expect tab.is_visible("13 places to fill")
  })
}

// What the registrar may have done with one of the sample's teachers, in this order.
data Treatment {
  teacher: sample.Teacher,
  is_removed_and_invited_again: Bool,
  is_signed_in_as: Bool,
  is_promoted: Bool,
  is_renamed: Bool,
  is_disabled: Bool,
}

// Returns a client if they could now clear the round themselves.
fn Treatment.apply(self, registrar: TestClient) -> TestClient? {
  var person = listed(registrar, @teacher.full_name)
  if @is_removed_and_invited_again and not sample.sitters.any(it => it.1 == @teacher) {
    registrar.send(Server.people.withdraw(person.id))
    registrar.send(Server.people.invite(person.profile, person.email))
    person = listed(registrar, @teacher.full_name)
  }

  client = if @is_signed_in_as { some(sample_teacher(@teacher)) } else { none }
  if @is_promoted {
    registrar.send(Server.people.set_role(person.id, :registrar))
  }

  if @is_renamed {
    renaming = Edit.of(person.profile, Profile { ..person.profile, name: "Someone real" })
    _ = registrar.send(Server.people.update(person.id, renaming))
  }

  if @is_disabled { registrar.send(Server.people.disable(person.id)) }
  if @is_promoted and not @is_disabled { client } else { none }
}

test "whatever was done with the sample's teachers, the next round's reserve is just the real staff" (
  treatments: [Treatment; 4],
  is_cleared_by_one_of_them: Bool,
) {
  set_time_limit(5m)
  play(() => {
    registrar = signed_in("registrar")
    registrar.send(Server.round.load_sample())
    var clearer = copy registrar
    var addresses: List<Text> = ["helen@example.com", "registrar@example.com"]
    for i, treatment in treatments {
      if treatments[..i].any(it => it.teacher == treatment.teacher) { continue }
      if treatment.apply(registrar) is some(client) and is_cleared_by_one_of_them {
        clearer = client
        addresses = addresses[..2] + [treatment.teacher.email()]
      }
    }

    // This one is real, and only shares a name.
    registrar.send(Server.people.invite(Profile { name: "Helen Ashworth" }, "helen@example.com"))
    clear_round(clearer)
    _ = scene.add_panel(clearer, "Oak", "2027-03-02", "09:00", "10:00", ["Ben Marsh"])
    oak = registrar.send(Server.grid.whole()).columns[0]
    expect oak.appeal_chairs + oak.appeal_others == ["Helen Ashworth"]
    expect registrar.send(Server.people.list()).map(it => it.email).sorted() == addresses.sorted()
  })
}

test "clearing the sample doesn't delete a real round that has since replaced it" with test_tabs {
  play(() => {
    registrar = signed_in("registrar")
    registrar.send(Server.round.load_sample())
    (slow, quick) = (registrar.open_tab("/timetable"), registrar.open_tab("/timetable"))
    for tab in [slow, quick] {
      tab.click("Clear this round")
      tab.type("Type “clear” to confirm", "clear")
    }

    quick.click("Clear it")
    _ = scene.add_panel(registrar, "Oak", "2027-03-02", "09:00", "10:00", ["Ada Okafor"])

    wait(5s)
    slow.click("Clear it")
    expect registrar.send(Server.timetable.list()).map(it => it.applicants) == ["Ada Okafor"]
  })
}

test "the server refuses a late request to clear, even if the sample has been loaded again" {
  play(() => {
    registrar = signed_in("registrar")
    registrar.send(Server.round.load_sample())
    clearing = Server.round.clear(Seen.of(registrar.send(Server.round.current())))
    registrar.send(clearing)
    registrar.send(Server.round.load_sample())
    expect registrar.send(clearing) fails e and e.message.contains("has just changed")
  })
}
