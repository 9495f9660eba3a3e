// These tests break each rule in `State.rules` on purpose. The mutations never do, so nothing else
// would notice if a rule were weakened or removed.

pub fn empty_state() -> State { State {} }

test "only the registrar changes the staff list" {
  var before = State {}
  before.colleagues.put("ann", Colleague { profile: Profile { name: "Ann" } })
  role = each(Role.teacher, Role.registrar)
  var after = copy before, tx = saved_state.fake_tx("ann", Moment.epoch(), role.rank())
  after.colleagues.put("ann", Colleague { profile: Profile { name: "Ann", cap: 9 } })
  saved_state.run_rules(before, after, edit tx)
  expect (tx.broken_rule is none) == (role is :registrar)
}
