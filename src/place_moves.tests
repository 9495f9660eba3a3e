// Scenes in which colleagues change the roster while someone is choosing where to move a place.
import test_tabs { BrowserTab, css }
import server/scenarios { wait }
import ../share/duty { Duty }
import ./main { play }
import ./scene { School, quiet_school, square }
import ./sitting { Sitting }

with scenarios, test_tabs

// Opens the dialog that moves Di from Oak, on her own page or on the registrar's grid.
fn open_move(school: School, is_on_grid: Bool) -> BrowserTab {
  if not is_on_grid {
    tab = school.di.client.open_tab("/panels")
    tab.press_in("Move from Oak", "enter")
    return tab
  }

  tab = school.registrar.open_tab("/grid")
  tab.press_in(square("Di, Oak"), "m")
  tab
}

fn tab_to(tab: BrowserTab, label: Str) {
  for _ in 0..10 {
    if not tab.is_focused(label) { tab.press("tab") }
  }

  expect tab.is_focused(label)
}

test "the focus starts on the first place, even if the list is slow to come" {
  play(() => {
    school = quiet_school()
    school.di.takes(school.oak, :observer)
    tab = school.di.client.open_tab("/panels")
    tab.set_network(each(:ok, :late_request(2s)), optional: true)
    tab.press_in("Move from Oak", "enter")
    wait(3s)
    expect tab.is_focused("Move to Oak as subject interviewer")
    tab.press("enter")
    wait(3s)
    expect school.di.places() == ["Oak, subject interviewer"]
  })
}

test "Enter gives the place that was chosen, though a colleague has left or taken another" {
  play(() => {
    school = quiet_school()
    school.di.takes(school.oak, :observer)
    school.ed.takes(school.oak, :interviewer)
    tab = open_move(school, is_on_grid: each(false, true))
    tab_to(tab, "Move to Elm as observer")
    if each(true, false) {
      school.ed.gives_up(school.oak)
    } else {
      school.ann.takes(school.yew, :interviewer)
    }

    wait(5s)
    tab.press("enter")
    expect school.di.places() == ["Elm, observer"]
  })
}

test "if the chosen place goes, she's told, and Enter changes nothing until she chooses another" {
  play(() => {
    school = quiet_school()
    school.di.takes(school.oak, :observer)
    school.ed.takes(school.yew, :interviewer)
    tab = open_move(school, is_on_grid: each(false, true))
    tab_to(tab, "Move to Yew as observer")
    school.ann.takes(school.yew, :observer)
    wait(5s)
    tab.press("enter")
    expect school.di.places() == ["Oak, observer"]
    expect tab.texts(css("dialog [role=alert]"))
      == ["The place as observer on Yew has gone, so nothing has been moved."]

    tab_to(tab, "Move to Elm as observer")
    tab.press("enter")
    expect school.di.places() == ["Elm, observer"]
  })
}

// The places that Di could move to.
table Place       | panel: Int | duty: Duty {
  oak_interviewer | 0          | :interviewer
  yew_interviewer | 1          | :interviewer
  yew_observer    | 1          | :observer
  elm_interviewer | 2          | :interviewer
  elm_observer    | 2          | :observer
}

fn Place.sitting(self, school: School) -> Sitting { [school.oak, school.yew, school.elm][@panel] }

// Ann or Ed takes the place, or gives it up if it's among those that are taken.
fn Place.change_hands(self, school: School, edit taken: List<Place>) {
  colleague = if @duty is :interviewer { school.ann } else { school.ed }
  if taken.find(self) is some(at) {
    colleague.gives_up(@sitting(school))
    taken.remove(at)
  } else {
    colleague.takes(@sitting(school), @duty)
    taken.push(self)
  }
}

test "whatever colleagues do, Enter gives the place that she went to, or else changes nothing" (
  earlier: [Place; 3],
  pick: u8,
  meanwhile: [Place; 4],
  is_on_grid: Bool,
) {
  set_time_limit(5m)
  play(() => {
    school = quiet_school()
    school.di.takes(school.oak, :observer)
    var taken = List<Place>()
    for place in earlier { place.change_hands(school, edit taken) }
    open = Place.all.filter(place => not taken.has(place))
    chosen = open[Int(pick) % open.size]
    (panel, duty) = (chosen.sitting(school).details.name, chosen.duty.noun)
    tab = open_move(school, is_on_grid)
    tab_to(tab, "Move to {panel} as {duty}")

    for place in meanwhile {
      place.change_hands(school, edit taken)
      wait(5s)
    }

    tab.press("enter")
    if meanwhile.has(chosen) {
      expect school.di.places() == ["Oak, observer"]
      expect tab.has_text(css("dialog [role=alert]"), "{duty} on {panel} has gone")
    } else {
      expect school.di.places() == ["{panel}, {duty}"]
    }
  })
}

test "a place that opens doesn't take the focus from Stay put" {
  play(() => {
    school = quiet_school()
    school.di.takes(school.oak, :observer)
    var taken = List<Place>()
    for place in Place.all { place.change_hands(school, edit taken) }
    tab = open_move(school, is_on_grid: each(false, true))
    expect tab.is_visible("No other place is possible at the moment.")
    school.ed.gives_up(school.elm)
    wait(5s)
    expect tab.is_visible("Move to Elm as observer") and tab.is_focused("Stay put")
  })
}
