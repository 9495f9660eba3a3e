import ./fixtures { hour, small_school }

fn alerted_effects(school: State) -> List<Effect> {
  reader = private_rows.read_as(alert_owner)
  school.alerts.all().values().flat_map(stored => copy (stored.read(reader) else never).effects)
}

test "declaring releases the places on each sibling's panel, and no others" {
  var school = small_school()
  for panel_id in [1, 4] {
    expect school.sign_up("ann", panel_id, :chair, hour(0)) is none
  }

  for panel_id in [1, 3] {
    expect school.sign_up("ed", panel_id, :observer, hour(0)) is none
  }

  school.declare("ann", 1, "", hour(0))
  expect school.panels_of("ann").is_empty() and school.panels_of("ed") == [1, 3]
  expect alerted_effects(school) == [
    Effect { panel_id: 1, panel_name: "Panel 1", released: :chair, had_sat: false, shortage: none },
    Effect { panel_id: 4, panel_name: "Panel 4", released: :chair, had_sat: false, shortage: none },
  ]

  school.declare("ed", 1, "", hour(0))
  expect school.panels_of("ed") == [3]
  expect school.sign_up("ed", 4, :observer, hour(0)) == :knows_family
}

test "the last appeal chair can still declare, and only that raises an alert, once" {
  var school = small_school()
  for name in ["ann", "bo"] { school.declare(name, 2, "", hour(0)) }
  expect alerted_effects(school).is_empty()
  expect school.sign_up("cy", 2, :chair, hour(0)) == :no_reserve

  for _ in 0..2 { school.declare("cy", 2, "", hour(0)) }
  expect alerted_effects(school) == [
    Effect {
      panel_id: 2,
      panel_name: "Panel 2",
      released: none,
      had_sat: false,
      shortage: :no_chair,
    },
  ]
  expect school.sign_up("di", 2, :interviewer, hour(0)) == :no_reserve
}

test "an appeal chair with nobody beside them is a shortage" {
  var school = small_school()
  for name in ["bo", "cy", "di", "ed"] { school.declare(name, 2, "", hour(0)) }
  expect alerted_effects(school).map(effect => effect.shortage) == [some(Shortage.no_second)]
}

test "declaring once the panel has begun releases the place, and records that they sat" {
  var school = small_school()
  expect school.sign_up("di", 2, :interviewer, hour(0)) is none
  school.declare("di", 2, "", hour(10))
  expect school.panels_of("di").is_empty() and school.load("di") == 1
  expect school.panels.get(2)?.involves("di") == true
  expect alerted_effects(school) == [
    Effect {
      panel_id: 2,
      panel_name: "Panel 2",
      released: :interviewer,
      had_sat: true,
      shortage: none,
    },
  ]
}
