// Scenes in which the registrar presses the grid's keys faster than the server answers.
import test_tabs { BrowserTab, css }
import server/scenarios { wait }
import ./main { play }
import ./scene { School, quiet_school }

with scenarios, test_tabs

fn open_grid_at(school: School, name: Str) -> BrowserTab {
  tab = school.registrar.open_tab("/grid")
  tab.click(css("td[aria-label^='{name}, Oak']"))
  tab
}

// No time passes between the keys, so the first isn't answered until all have been pressed.
fn rattle_off(tab: BrowserTab, keys: Str) {
  tab.set_network(:late_request(300ms))
  for key in keys.words() { tab.press(key) }
  wait(3s)
}

test "a key that corrects the one before isn't dropped" {
  play(() => {
    school = quiet_school()
    (is_chair, keys, places) = each(
      (false, "c x", ""),
      (true, "o c", "Oak, chair"),
      (true, "x c", "Oak, chair"),
      (false, "c right o left x", "Yew, observer"),
    )

    if is_chair { school.bo.takes(school.oak, :chair) }
    tab = open_grid_at(school, "Bo")
    rattle_off(tab, keys)
    expect school.bo.places().join("; ") == places
    expect tab.count(css(".toast[data-kind=error]")) == 0
  })
}

test "a key that's refused says why, and doesn't stop the next" {
  play(() => {
    school = quiet_school()
    tab = open_grid_at(school, "Di")
    rattle_off(tab, "c o")
    expect tab.is_visible("Only senior staff can chair.")
    expect school.di.places() == ["Oak, observer"]
  })
}
