import test_tabs { css }
import server/scenarios
import ./account { signed_in }
import ./main { play }

test "the registrar adds a panel, is told of her mistakes, edits it and deletes it"
    with scenarios, test_tabs {
  play(() => {
    tab = signed_in("registrar").open_tab("/timetable")
    expect tab.is_visible("There are no panels yet.")
    tab.click("Add a panel")
    tab.type("Panel name", "Oak")
    tab.type("Interview subject", "Maths")
    tab.type("Held in", "Library")
    tab.type("Day", "2027-03-01")
    tab.type("From", "08:30")
    tab.type("Until", "08:00")
    tab.click("Add")
    expect tab.is_visible("The end has to be after the start.")
    tab.type("Until", "10:00")
    tab.click("Add")
    expect tab.is_visible("That time has already passed.")
    tab.type("Day", "2027-03-02")
    tab.click("Add")

    tab.type("Held in", "Hall")
    tab.click("Save")
    tab.click("Timetable")
    expect tab.texts(css("tbody td"))[..4] == ["Oak", "Tue 2 Mar, 08:30–10:00", "Maths", "Hall"]

    tab.click("Oak")
    tab.click("Delete this panel")
    tab.click("Delete")
    expect tab.is_visible("There are no panels yet.")
  })
}
