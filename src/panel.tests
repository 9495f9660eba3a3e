import ./fixtures { hour, hours }

test "a put-off panel that an earlier release saved keeps its people, and their places count" {
  panel = Panel.upgrade(PanelV2.upgrade(PanelV1 {
    name: "Oak",
    subject: :maths,
    room: "Hall",
    span: hours(9, 10),
    chair: "ann",
    observer: "ed",
    also_sat: ["ann", "di"],
  }))

  expect Duty.all.map(duty => panel.holder(duty) else "") == ["ann", "", "ed"]
  expect ["ann", "di", "ed"].map(id => panel.was_met_by(id, hour(0))) == [true, true, false]
  expect ["ann", "di", "ed"].map(id => panel.has_sat_in_place(id, hour(0))) == [true, false, false]
}

test "a history that was saved as three lists says the same of each person" {
  panel = Panel.upgrade(PanelV2 {
    name: "Oak",
    subject: :maths,
    room: "Hall",
    span: hours(9, 10),
    chair: "ann",
    interviewer: "di",
    observer: "bo",
    also_sat: ["ann", "di", "ed"],
    stand_ins: ["ed"],
    earlier_holders: ["ann"],
  })

  staff = ["ann", "bo", "cy", "di", "ed"]
  expect staff.filter(id => panel.was_met_by(id, hour(0))) == ["ann", "di", "ed"]
  expect staff.filter(id => panel.has_stand_in(id)) == ["ed"]
  expect staff.filter(id => panel.has_sat_in_place(id, hour(0))) == ["ann"]
}
