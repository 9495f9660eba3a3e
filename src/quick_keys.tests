// Scenes in which the registrar presses the grid's keys faster than the server answers.
import test_tabs { BrowserTab, css }
import server/scenarios { wait }
import ./board
import ./main { play }
import ./scene { School, Teacher, quiet_school, square }

with scenarios, test_tabs

fn open_grid_at(school: School, name: Str) -> BrowserTab {
  tab = school.registrar.open_tab("/grid")
  tab.click(square("{name}, Oak"))
  tab
}

// No time passes between the keys, so the first isn't answered until all have been pressed.
fn rattle_off(tab: BrowserTab, keys: Str) {
  tab.set_network(:late_request(300ms))
  for key in keys.words() { tab.press(key) }
  wait(3s)
}

test "a key that corrects the one before isn't dropped" {
  play(() => {
    school = quiet_school()
    (is_chair, keys, places) = each(
      (false, "c x", ""),
      (true, "o c", "Oak, chair"),
      (true, "x c", "Oak, chair"),
      (false, "c right o left x", "Yew, observer"),
    )

    if is_chair { school.bo.takes(school.oak, :chair) }
    tab = open_grid_at(school, "Bo")
    rattle_off(tab, keys)
    expect school.bo.places().join("; ") == places
    expect tab.count(css(".toast[data-kind=error]")) == 0
  })
}

test "a key that's refused says why, and doesn't stop the next" {
  play(() => {
    school = quiet_school()
    tab = open_grid_at(school, "Di")
    rattle_off(tab, "c o")
    expect tab.is_visible("Only senior staff can chair.")
    expect school.di.places() == ["Oak, observer"]
  })
}

type Key = c | s | o | x | left | right | up | down

// A cell's keys, and then the arrow that leaves it. Each has its own pause and network delay.
data Burst { letters: [Press; 3], arrow: Press }
data Press { pick: u8, pause: Tenths, delay: Tenths }
type Tenths = Int where 0 <= it <= 4

fn Burst.keys(self) -> List<(Key, Press)> {
  letters = @letters.map(press => (Key.all[Int(press.pick) % 4], press))
  letters + [(Key.all[4 + Int(@arrow.pick) % 4], @arrow)]
}

// Returns everyone's places afterwards, and each reason that she was given for a refusal.
fn work_grid(school: School, bursts: [Burst], is_patient: Bool) -> (List<List<Text>>, List<Text>) {
  tab = open_grid_at(school, "Cy")
  var reasons = Set<Text>()
  for (key, press) in bursts.flat_map(burst => burst.keys()) {
    if not is_patient {
      tab.set_network(:late_request(100ms * press.delay), optional: true)
    }

    tab.press(key.name)
    watch(tab, if is_patient { 200ms } else { 100ms * press.pause }, edit reasons)
  }

  for _ in 0..2 { watch(tab, 3s, edit reasons) }  // A refusal shows for five seconds.
  tab.close()
  (staff(school).map(it => it.places()), reasons.map(it => it).sorted())
}

fn watch(tab: BrowserTab, time: Duration, edit reasons: Set<Text>) {
  wait(time)
  for reason in tab.texts(css(".toast[data-kind=error]")) { reasons.add(reason) }
}

fn staff(school: School) -> List<Teacher> {
  [school.ann, school.bo, school.cy, school.di, school.ed]
}

test "however quickly keys are pressed, they do just what they would if she waited" (
  bursts: [Burst; 4],
) {
  set_time_limit(5m)
  play(() => {
    school = quiet_school()
    patiently = work_grid(school, bursts, is_patient: true)
    for teacher in staff(school) {
      for place in teacher.client.send(Server.board.mine()).own { teacher.gives_up(place.sitting) }
    }

    expect work_grid(school, bursts, is_patient: false) == patiently
  })
}

test "keys that are waiting still take effect once she has left the grid" {
  play(() => {
    school = quiet_school()
    tab = open_grid_at(school, "Bo")
    tab.set_network(:late_request(300ms))
    for key in "c x o s".words() { tab.press(key) }
    tab.click("Timetable")
    wait(3s)
    expect tab.address() == "/timetable" and school.bo.places() == ["Oak, subject interviewer"]
  })
}

test "a key that follows Undo isn't dropped" {
  play(() => {
    school = quiet_school()
    school.bo.takes(school.oak, :chair)
    tab = open_grid_at(school, "Bo")
    tab.press("x")
    tab.set_network(:late_request(300ms))
    tab.click("Undo")
    tab.press_in(square("Bo, Oak"), "o")
    wait(3s)
    expect school.bo.places() == ["Oak, observer"]
  })
}
