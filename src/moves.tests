// Scenes in which colleagues change the roster while someone is choosing where to move a place.
import test_tabs { BrowserTab, css }
import server/scenarios { wait }
import ./grid
import ./main { play }
import ./scene { School, quiet_school }

with scenarios, test_tabs

// Opens the dialog that moves Di from Oak, on her own page or on the registrar's grid.
fn open_move(school: School, is_on_grid: Bool) -> BrowserTab {
  if not is_on_grid {
    tab = school.di.client.open_tab("/panels")
    tab.press_in("Move from Oak", "enter")
    return tab
  }

  tab = school.registrar.open_tab("/grid")
  tab.press_in(css("td[aria-label^='Di, Oak']"), "m")
  tab
}

fn tab_to(tab: BrowserTab, label: Str) {
  for _ in 0..10 {
    if not tab.is_focused(label) { tab.press("tab") }
  }

  expect tab.is_focused(label)
}

test "Enter gives the place that was chosen, though a colleague has left or taken another" {
  play(() => {
    school = quiet_school()
    school.di.takes(school.oak, :observer)
    school.ed.takes(school.oak, :interviewer)
    tab = open_move(school, is_on_grid: each(false, true))
    tab_to(tab, "Move to Elm as observer")
    if each(true, false) {
      school.ed.gives_up(school.oak)
    } else {
      school.ann.takes(school.yew, :interviewer)
    }

    wait(5s)
    tab.press("enter")
    expect school.di.places() == ["Elm, observer"]
  })
}

test "if the chosen place goes, she's told, and Enter changes nothing until she chooses another" {
  play(() => {
    school = quiet_school()
    school.di.takes(school.oak, :observer)
    school.ed.takes(school.yew, :interviewer)
    tab = open_move(school, is_on_grid: each(false, true))
    tab_to(tab, "Move to Yew as observer")
    school.ann.takes(school.yew, :observer)
    wait(5s)
    tab.press("enter")
    expect school.di.places() == ["Oak, observer"]
    expect tab.texts(css("dialog [role=alert]"))
      == ["The place as observer on Yew has gone, so nothing has been moved."]

    tab_to(tab, "Move to Elm as observer")
    tab.press("enter")
    expect school.di.places() == ["Elm, observer"]
  })
}
