// These tests break each rule on purpose. The mutations never do, so nothing else would notice if a
// rule were weakened or removed.

const manager = Role.manager.rank()

fn lane(length: lengths.Length) -> Lane { Lane { name: "A", lengths: Lengths { current: length } } }

// Returns whether the rules let `user_id` make this edit, in a store whose lane "a" holds five.
fn is_allowed(user_id: Str, role: Int = 0, make_edit: fn(edit State)) -> Bool {
  var before = State {}
  before.lanes.insert("a", lane(5))
  var after = copy before, tx = saved_state.fake_tx(user_id, Moment.epoch(), role)
  make_edit(edit after)
  saved_state.run_rules(before, after, edit tx)
  tx.broken_rule is none
}

test "only a floor manager can set someone else's name" {
  expect is_allowed("ann", db => db.names.put("ann", "Ann"))
  expect not is_allowed("bo", db => db.names.put("ann", "Ann"))
  expect is_allowed("bo", manager, db => db.names.put("ann", "Ann"))
}

test "only a floor manager can change a lane" {
  role = each(0, manager)
  expect is_allowed("bo", role, db => db.lanes.put("a", lane(9))) == (role == manager)
  expect is_allowed("bo", role, db => db.lanes.remove("a")) == (role == manager)
}
