import calls
import test_tabs { css }
import server/scenarios { becomes_true, move_clock, wait }
import ./account { signed_in }
import ./alerts
import ./main { play }
import ./people
import ./places
import ./scene { School, open_school, square }
import ./timetable

with scenarios

// Oak has Ann in the chair and Di interviewing, and Elm has Bo in the chair. Ann observes Yew. Bo
// knows the Marshes, which leaves Cy as Oak's only appeal chair.
fn half_filled_school() -> School {
  school = open_school()
  school.ann.takes(school.oak, :chair)
  school.di.takes(school.oak, :interviewer)
  school.bo.takes(school.elm, :chair)
  school.ann.takes(school.yew, :observer)
  school.bo.declares("Marsh")
  school
}

test "the grid offers a place just when the server would give it" {
  play(() => {
    registrar = half_filled_school().registrar
    grid = registrar.send(Server.grid.whole())
    var given = 0
    for row in grid.rows {
      for i, Column { sitting, .. } in grid.columns {
        if row.cells[i].standing is :placed(_) { continue }
        for duty in Duty.all {
          is_offered = row.cells[i].offers.has(Offer { duty, obstacle: none })
          reply = registrar.post_call(Server.places.sign_up(row.id, calls.Seen.of(sitting), duty))
          expect is_offered == (reply.status() == 200)
          if is_offered {
            given += 1
            registrar.send(Server.places.give_up(row.id, sitting.id))
          }
        }
      }
    }

    // Oak needs both Cy and Ed in reserve. Either could observe Elm, and Yew could have Bo, Cy or
    // Di.
    expect given == 5
  })
}

// ## Through the page

test "an empty roster offers the sample, and a teacher can't open the grid" with test_tabs {
  play(() => {
    tab = signed_in("registrar").open_tab("/")
    tab.click("Load a sample school")
    expect tab.is_visible("12 places to fill")
    expect tab.texts(css("tbody .name"))[4..6] == ["Ravi Banerjee", "Anna Novak"]  // Seniors first.
    expect tab.texts(css("thead small"))[..6]
      == ["Thu 25 Feb", "Closed", "English", "Mon 15 Mar", "09:00", "Maths"]
    expect tab.count(css("td.engaged[aria-label^='Felix Mbeki']")) == 2  // He's busy all Thursday.
    expect tab.is_visible("Senior, Humanities · 1 of 3 places")
    expect people.joined("ann")
      .open_tab("/grid")
      .is_visible("You don't have permission to do that.")
  })
}

test "the grid shows the empty places, the loads and who is left for appeals" with test_tabs {
  play(() => {
    school = half_filled_school()
    tab = school.registrar.open_tab("/")
    expect tab.texts(css("thead strong")) == ["Oak", "Elm", "Yew"]
    expect tab.texts(css("thead .unfilled")) == ["O", "S", "O", "C", "S"]
    expect tab.texts(css("tbody .name")) == ["Ann", "Bo", "Cy", "Di", "Ed"]
    expect tab.texts(css("tbody .load")) == ["2/2", "1/2", "0/2", "1/2", "0/2"]
    expect tab.texts(css("tbody .duty")) == ["C", "O", "C", "S"]
    expect tab.texts(css(".reserve"))
      == ["1 chair 1 other", "2 chairs 2 others", "2 chairs 2 others"]
    expect tab.count(css(".reserve.tight")) == 1 and tab.count(css("td.engaged")) == 3
    expect tab.texts(css(".totals span"))
      == ["5 places to fill", "1 at their cap", "Every appeal can be heard"]
    for label in [
      "Bo, Oak: Knows a family",
      "Cy, Oak: Needed for appeals",
      "Ed, Oak: Needed for appeals",
      "Ann, Elm: Free for appeals",
    ] {
      expect tab.count(square(label)) == 1
    }

    school.cy.declares("Okafor")
    expect becomes_true(5s, () => tab.is_visible("Short for appeals: Oak"))
    expect tab.texts(css(".reserve.short")) == ["0 chairs 1 other"]
    expect tab.count(square("Bo, Yew: Needed for appeals")) == 1
      and tab.count(square("Ed, Yew: Free for appeals")) == 1
  })
}

test "the keys move the cursor, which stays with its person through a search" with test_tabs {
  play(() => {
    tab = half_filled_school().registrar.open_tab("/")
    tab.click(square("Ann, Oak"))
    for key in ["up", "down", "down", "down", "end", "right", "left"] { tab.press(key) }
    expect tab.is_focused(square("Di, Elm"))
    tab.type("Find staff", "maths")
    wait(1s)
    expect tab.texts(css("tbody .name")) == ["Ann", "Di"]
    expect tab.attribute(square("Di, Elm"), "aria-selected") == "true"
  })
}

test "the registrar fills, changes, moves and releases a place from the keyboard" with test_tabs {
  play(() => {
    tab = half_filled_school().registrar.open_tab("/")
    tab.press("n")
    expect tab.is_focused(square("Cy, Elm")) and tab.texts(css(".offers")) == ["O", "O"]
    for key in ["n", "n", "n", "c"] { tab.press(key) }
    expect tab.is_focused(square("Cy, Yew: Chair")) and tab.is_visible("4 places to fill")

    for key in ["up", "up", "s"] { tab.press(key) }
    expect tab.is_focused(square("Ann, Yew: Subject interviewer"))
    tab.press("x")
    expect tab.is_focused(square("Ann, Yew: Free"))
    tab.click("Undo")
    expect tab.count(square("Ann, Yew: Subject interviewer")) == 1

    tab.click(square("Di, Oak"))
    tab.press("m")
    tab.click("Move to Elm as subject interviewer")
    expect tab.count(square("Di, Elm: Subject interviewer")) == 1
      and tab.is_focused(square("Di, Oak: Free"))

    // Letters that are typed in the search box aren't commands.
    for key in ["/", "o"] { tab.press(key) }
    expect tab.value("Find staff") == "o" and tab.is_visible("4 places to fill")
  })
}

test "Undo is refused if the group's appeals are short" with test_tabs {
  play(() => {
    school = scene.quiet_school()
    school.ed.takes(school.oak, :observer)
    for senior in [school.ann, school.bo, school.cy] { senior.declares("Marsh") }
    tab = school.registrar.open_tab("/grid")
    tab.press_in(square("Ed, Oak"), "x")
    tab.click("Undo")
    expect tab.is_visible(
      "That would leave too few uninvolved colleagues to hear this group's appeals."
    )
    expect school.ed.places().is_empty()
  })
}

test "the grid lists its keys, and says when a search or N finds nobody" with test_tabs {
  play(() => {
    school = scene.quiet_school()
    for panel in [school.oak, school.yew, school.elm] { school.di.takes(panel, :observer) }
    tab = school.registrar.open_tab("/grid")
    tab.press("?")
    expect tab.texts(css("dialog h2")) == ["The grid's keys"]
    expect tab.count(css("dialog dt")) == 8
    tab.click("Close")

    tab.type("Find staff", "zz")
    wait(1s)
    expect tab.is_visible("Nobody has that name or subject.")
    tab.type("Find staff", "Di")
    wait(1s)
    for key in ["enter", "n"] { tab.press(key) }
    expect tab.is_visible("Nobody here can fill an empty place.")
  })
}

test "if the cursor's panel or person goes, keys change nothing until she chooses another cell"
    with test_tabs {
  play(() => {
    school = scene.quiet_school()
    registrar = school.registrar
    school.ann.takes(school.oak, :chair)
    tab = registrar.open_tab("/")
    if each(true, false) {
      tab.click(square("Ann, Yew"))
      yew = registrar.send(Server.timetable.one(school.yew.id))
      registrar.send(Server.timetable.delete(calls.Seen.of(yew)))
    } else {
      tab.click(square("Bo, Oak"))
      registrar.send(Server.people.disable(school.bo.id))
    }

    wait(5s)
    for key in ["x", "o", "s", "m"] { tab.press(key) }
    expect school.ann.places() == ["Oak, chair"] and tab.count(css("dialog")) == 0
    expect tab.has_text(css(".toast"), "no longer on the grid")

    for key in ["left", "o"] { tab.press(key) }
    expect school.ann.places() == ["Oak, observer"]
  })
}

test "the inspector names the reserve, and a refused key says why" with test_tabs {
  play(() => {
    tab = half_filled_school().registrar.open_tab("/")
    tab.press("down")
    expect tab.texts(css(".standing, .group"))
      == ["Knows the Marsh family.", "Ada Okafor, Ben Marsh"]
    expect tab.texts(css(".appeals dd")) == ["Cy", "Ed"]

    for key in ["down", "o"] { tab.press(key) }
    expect tab.has_text(css(".choices"), "too few uninvolved")
      and tab.has_text(css(".toast"), "too few uninvolved")
    expect tab.is_focused(square("Cy, Oak: Needed"))

    tab.press("right")
    expect tab.texts(css(".appeals dd")) == ["Ann, Cy", "Di, Ed"]
    tab.click("Make observer")
    expect tab.texts(css(".appeals dd")) == ["Ann", "Di, Ed"]
  })
}

test "a stand-in, and someone whose late declaration is struck out, stay barred" with test_tabs {
  play(() => {
    school = half_filled_school()
    wait(24h)
    school.ann.declares("Marsh")
    register = school.registrar.send(Server.alerts.declarations())
    by_ann = register.first_where(it => it.declarer == "Ann") else never
    school.registrar.send(Server.alerts.strike_out(calls.Seen.of(by_ann)))

    tab = school.registrar.open_tab("/")
    expect tab.count(square("Ann, Oak: Has sat")) == 1 and tab.is_visible("4 places to fill")
    tab.click(square("Ed, Oak"))
    tab.click("Record as a stand-in")
    tab.click("They sat")
    expect tab.texts(css(".appeals dd")) == ["Cy", "Nobody"]
    expect tab.is_visible("Nobody is left to sit with its appeal chair.")
  })
}

test "a stand-in is free on their panel's new date, unless they're recorded again" with test_tabs {
  play(() => {
    school = scene.misspelt_school()
    _ = scene.add_panel(school.registrar, "Ash", "2027-03-09", "10:00", "12:00", [])
    wait(24h)
    school.registrar.send(Server.places.record_stand_in(school.ann.id, school.oak.id))
    scene.put_off_oak(school)
    move_clock(24h * 7)

    tab = school.registrar.open_tab("/grid?panel={school.oak.id}")  // The cursor starts on Ann.
    expect tab.count(css("td.engaged")) == 0
    tab.click("Record as a stand-in")
    tab.click("They sat")
    expect not tab.is_visible("Record as a stand-in")
    expect tab.attribute(css("td.engaged"), "aria-label") == "Ann, Ash: Free for appeals"
    tab.press("right")
    expect tab.is_visible("Ann is standing in on another panel at this time.")
  })
}

test "a stand-in's own cell is shaded for a place at that time, but not for more standing in"
    with test_tabs {
  play(() => {
    school = scene.misspelt_school()
    School { registrar, di, ed, oak, elm, .. } = school
    ed.takes(elm, :observer)
    move_clock(25h)
    for (stand_in, panel) in [(di, oak), (di, elm), (ed, oak)] {
      registrar.send(Server.places.record_stand_in(stand_in.id, panel.id))
    }

    expect registrar.open_tab("/grid").attribute(css("td.engaged"), "aria-label")
      == "Ed, Oak: Has sat, so barred"
  })
}

test "the top of the grid counts the hearings that need people or rehearing, and links to them"
    with test_tabs {
  play(() => {
    (school, _) = scene.staffed_appeal()
    tab = school.registrar.open_tab("/grid")
    counts = css(".totals a")
    expect tab.texts(counts) == ["0 hearings need people"]
    _ = school.lodges(school.oak, "Ada Okafor", scene.booking("2027-03-09", "09:00", "10:00"))
    expect becomes_true(5s, () => tab.texts(counts) == ["1 hearing needs people"])

    move_clock(24h * 5 + 3h)
    school.bo.declares("Marsh")
    tab.reload()
    expect tab.texts(counts) == ["1 hearing needs people", "1 hearing needs rehearing"]
    tab.press_in("1 hearing needs rehearing", "enter")
    expect tab.texts(css("tbody .badge")) == ["Needs rehearing", "Needs people"]
  })
}
