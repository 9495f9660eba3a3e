import ./fixtures { hour }

test "an alert that an earlier release saved keeps its cause" {
  declared = AlertV1 { raised_at: hour(0), declarer: "Di", surname: "Marsh", effects: [] }
  stood_in = AlertV1 { ..declared, surname: "", stood_in_on: "Oak" }
  expect Alert.upgrade(declared).colleague == "Di"
  expect Alert.upgrade(declared).cause == :declared("Marsh")
  expect Alert.upgrade(stood_in).cause == :stood_in("Oak")
}
