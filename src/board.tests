import test_tabs { BrowserTab, css }
import server/scenarios { becomes_true, kill, start, wait }
import ./main { play }
import ./people { joined }
import ./scene { clear_round, open_school }

with scenarios, test_tabs

// What a panel's card says of its chair, its subject interviewer and its observer.
pub fn places_on(tab: BrowserTab, panel: Str) -> List<Text> {
  tab.texts(css("article[aria-label={panel}] .who"))
}

test "an empty timetable says so" {
  play(() => {
    tab = joined("ann").open_tab("/")
    expect tab.is_visible("No panels are coming up.") and tab.is_visible("0 of 3")
  })
}

test "a teacher sees each day's panels, who is on them and why a place isn't for them" {
  play(() => {
    school = open_school()
    school.ann.takes(school.oak, :chair)
    tab = school.ed.client.open_tab("/")
    expect tab.texts(css(".days h2, .days h3"))
      == ["Tuesday 2 March", "Oak", "Elm", "Wednesday 3 March", "Yew"]
    expect tab.texts(css(".group")) == ["Ada Okafor, Ben Marsh", "Cal Singh", "Obi Okafor"]
    expect tab.texts(css(".where"))[1] == "10:00–12:00 · Hall"
    expect places_on(tab, "Oak") == ["Ann", "Maths teachers", "Sign up"]

    tab.click("Sign up as observer on Oak")
    expect places_on(tab, "Oak") == ["Ann", "Open", "You"]
    expect places_on(tab, "Elm") == ["Senior staff", "Maths teachers", "Clashes with your place"]
    expect tab.texts(css(".own strong, .own small"))
      == ["Oak, observer", "Tue 2 Mar, 09:00–11:00 · Hall"]
    expect tab.is_visible("1 of 2") and tab.count(css(".load-bar .used")) == 1

    tab.click("Only panels I can join")
    expect tab.texts(css(".days h3")) == ["Yew"]
  })
}

test "a teacher at their cap moves to an overlapping panel, and then gives a place up" {
  play(() => {
    school = open_school()
    for panel in [school.oak, school.yew] { school.di.takes(panel, :observer) }
    tab = school.di.client.open_tab("/")
    tab.click("Move from Oak")
    expect tab.texts(css("dialog li button"))
      == ["Subject interviewer", "Subject interviewer", "Observer"]
    tab.click("Move to Elm as subject interviewer")
    expect tab.texts(css(".own strong")) == ["Elm, subject interviewer", "Yew, observer"]

    tab.click("Give up Yew")
    tab.click("Give it up")
    expect tab.texts(css(".own strong")) == ["Elm, subject interviewer"]
  })
}

test "of two people who both see a place as open, the second is told that it's taken" {
  play(() => {
    school = open_school()
    tab = school.ed.client.open_tab("/")
    tab.set_network(:late_request(2s))
    tab.click("Sign up as observer on Oak")
    school.di.takes(school.oak, :observer)
    expect becomes_true(8s, () => tab.is_visible("This place has been taken."))
    expect becomes_true(8s, () => places_on(tab, "Oak")[2] == "Di")
  })
}

test "a move that loses a race says so, and the original place still shows" {
  play(() => {
    school = open_school()
    school.ed.takes(school.oak, :observer)
    tab = school.ed.client.open_tab("/")
    tab.click("Move from Oak")
    tab.set_network(:late_request(2s))
    tab.click("Move to Yew as observer")
    school.di.takes(school.yew, :observer)
    expect becomes_true(
      8s,
      () => tab.is_visible("This place has been taken. The place on Oak has been kept."),
    )
    tab.click("Stay put")
    expect tab.texts(css(".own strong")) == ["Oak, observer"]
  })
}

test "a sign-up is reported as a success, whatever the network does" {
  play(() => {
    tab = open_school().ed.client.open_tab("/")
    tab.set_network(each(:lost_request(1), :lost_reply(1), :repeat(5s)))
    tab.click("Sign up as observer on Oak")
    expect becomes_true(45s, () => tab.is_visible("You're observer on Oak."))
    wait(10s)
    expect tab.is_visible("1 of 2") and not tab.is_visible("This place has been taken.")
  })
}

test "a panel that has begun leaves the board, but still counts toward the cap" {
  play(() => {
    school = open_school()
    school.ed.takes(school.oak, :observer)
    wait(24h)
    tab = school.ed.client.open_tab("/")
    expect tab.texts(css(".days h3")) == ["Elm", "Yew"]
    expect tab.is_visible("1 of 2") and tab.is_visible("Sat") and not tab.is_visible("Give up Oak")
  })
}

test "a teacher sees their own seats, earliest first, and nothing of anyone else's" {
  play(() => {
    (school, _) = scene.staffed_appeal()
    adas = school.lodges(school.oak, "Ada Okafor", scene.booking(scene.monday, "08:00", "09:00"))
    school.appoints(school.bo, adas, :colleague)
    kill()
    start([])

    [bo, di, ed] =
      [school.bo, school.di, school.ed].map(it => it.client.open_tab("/panels")) else never
    seats = css(".own-seats strong, .own-seats small")
    bens_time = "Mon 8 Mar, 09:30–10:30 · Study"
    expect bo.texts(seats)
      == ["Ada Okafor, colleague", "Mon 8 Mar, 08:00–09:00 · Study", "Ben Marsh, chair", bens_time]
    expect di.texts(seats) == ["Ben Marsh, colleague", bens_time]
    expect bo.is_visible("0 of 3") and di.is_visible("0 of 3")
    expect places_on(bo, "Yew")[0] == "Clashes with your hearing"
    expect not bo.screen().contains("Di") and not di.screen().contains("Bo")
    expect not ed.screen().contains("appeal") and not ed.screen().contains("Ben")

    bos_screen = bo.screen()
    di.visit("/families")
    di.click("I know them: Okafor, Pat")
    expect not di.has_text(css("dialog"), "your seat")
    di.click("Cancel")
    di.click("I know them: Marsh, Pat")
    expect di.is_visible("This empties your seat on Ben Marsh's appeal.")
    di.click("Declare")
    di.visit("/panels")
    wait(5s)
    expect di.count(seats) == 0 and bo.screen() == bos_screen

    clear_round(school.registrar)
    expect becomes_true(5s, () => bo.count(seats) == 0)
  })
}
