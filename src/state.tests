// These tests break each rule on purpose. The mutations never do, so nothing else would notice if a
// rule were weakened or removed.
import ../share/advice
import ../share/placement { hour, placed, stay }

const manager = Role.manager.rank()

fn lane(length: lengths.Length) -> Lane { Lane { name: "A", lengths: Lengths { current: length } } }

// For tests that call the exports directly. Each lane is named by its id.
pub fn with_lanes(ids: [LaneName], length: lengths.Length) -> State {
  var db = State {}
  for id in ids { db.lanes.insert(id, Lane { ..lane(length), name: id }) }
  db
}

fn load(planner_id: Str, placement: Placement) -> Load {
  last_change = LastChange { kind: :entered, user_id: planner_id, at: hour(0) }
  Load { planner_id, customer: "Bloemen", placement, last_change }
}

// Returns whether the rules let `user_id` make this edit. Lane "a" holds five trolleys, and has
// three of Ann's from 6 to 12. Lane "z" holds five too, and is empty.
fn is_allowed(
  user_id: Str,
  role: Int = 0,
  at: Int = 0,
  is_locked: Bool = false,
  make_edit: fn(edit State),
) -> Bool {
  var before = State {}
  before.lanes.insert("a", lane(5))
  before.lanes.insert("z", Lane { ..lane(5), name: "Z" })
  before.loads.insert("1", Load { ..load("ann", placed("a", 3, 6, 12)), is_locked })
  var after = copy before, tx = saved_state.fake_tx(user_id, hour(at), role)
  make_edit(edit after)
  saved_state.run_rules(before, after, edit tx)
  tx.broken_rule is none
}

test "only a floor manager can set someone else's name" {
  expect is_allowed("ann", db => db.names.put("ann", "Ann"))
  expect not is_allowed("bo", db => db.names.put("ann", "Ann"))
  expect is_allowed("bo", manager, db => db.names.put("ann", "Ann"))
}

test "only a floor manager invites, and only in their own name" {
  expect is_allowed("bo", manager, db => db.inviters.put("cy", "bo"))
  expect not is_allowed("bo", manager, db => db.inviters.put("cy", "ann"))
  expect not is_allowed("bo", db => db.inviters.put("cy", "bo"))
}

test "only a floor manager can change a lane" {
  role = each(0, manager)
  expect is_allowed("bo", role, db => db.lanes.put("a", lane(9))) == (role == manager)
  expect is_allowed("bo", role, db => db.lanes.put("b", Lane { ..lane(9), name: "B" }))
    == (role == manager)
}

test "a load has to fit in a lane that exists, for its whole stay" {
  expect is_allowed("bo", db => db.loads.put("2", load("bo", placed("a", 2, 0, 24))))
  expect is_allowed("bo", db => db.loads.put("2", load("bo", placed("a", 5, 12, 24))))
  too_much = each(placed("a", 3, 0, 24), placed("a", 3, 11, 24), placed("b", 1, 0, 24))
  expect not is_allowed("bo", db => db.loads.put("2", load("bo", too_much)))
}

test "a lane isn't shortened or removed from under its loads" {
  for (length, since, is_fine) in [(3, 0, true), (2, 11, false), (0, 12, true)] {
    var shorter = lane(5)
    shorter.lengths.change(length, hour(since))
    expect is_allowed("bo", manager, db => db.lanes.put("a", shorter)) == is_fine
  }

  expect not is_allowed("bo", manager, db => db.lanes.put("a", lane(2)))
  expect not is_allowed("bo", manager, db => db.lanes.remove("a"))
}

test "a planner can only change or remove their own loads" {
  (user_id, role, is_fine) = each(("ann", 0, true), ("bo", 0, false), ("bo", manager, true))
  later = load("ann", placed("a", 3, 6, 13))
  expect is_allowed(user_id, role, db => db.loads.put("1", later)) == is_fine
  expect is_allowed(user_id, role, db => db.loads.remove("1")) == is_fine
}

test "a load stays in the name of whoever entered it" {
  expect not is_allowed("bo", manager, db => db.loads.put("2", load("ann", placed("a", 1, 6, 12))))
  expect not is_allowed("bo", manager, db => db.loads.put("1", load("bo", placed("a", 3, 6, 12))))
}

test "a load that left over a day ago never changes" {
  expect is_allowed("ann", at: 36, db => db.loads.remove("1"))
  expect not is_allowed("ann", manager, at: 37, db => db.loads.remove("1"))
}

test "no move takes a standing load off the floor until later, even a floor manager's" {
  for (now, lane_id, arrives, is_fine) in [
    (8, "z", 9, false),
    (6, "z", 7, false),  // It's standing there from the moment at which it arrives.
    (8, "z", 8, true),
    (8, "z", 7, true),
    (8, "a", 9, true),  // It hasn't come yet after all.
    (5, "z", 9, true),
  ] {
    moved = load("ann", placed(lane_id, 3, arrives, 12))
    expect is_allowed("bo", manager, at: now, db => db.loads.put("1", moved)) == is_fine
  }
}

test "a load that has rolled in changes lane only with a later arrival, even a floor manager's" {
  for (now, lane_id, arrives, is_fine) in [
    (8, "z", 6, false),
    (8, "z", 5, false),
    (8, "z", 7, true),
    (6, "z", 6, true),  // In its first minute, it may keep its arrival.
    (6, "z", 5, false),
    (5, "z", 4, true),    // It hasn't rolled in.
    (8, "a", 5, true),    // Its arrival is only corrected.
    (13, "z", 6, false),  // Its truck is late.
    (13, "z", 14, false),
    (13, "z", 13, true),
  ] {
    moved = load("ann", placed(lane_id, 3, arrives, 20))
    expect is_allowed("bo", manager, at: now, db => db.loads.put("1", moved)) == is_fine
  }
}

test "a load that has rolled in keeps its place in its lane's order" {
  for (now, arrives, is_fine) in [
    (6, 6, false),
    (13, 6, false),  // Its truck is late.
    (5, 6, true),    // It hasn't rolled in.
    (8, 7, true),    // Its arrival is corrected.
  ] {
    later = load("ann", placed("a", 3, arrives, 20))
    expect is_allowed("bo", manager, at: now, db => db.loads.put("1", later)) == is_fine
  }
}

test "only a load that stays where it stood goes by the departure that it rolled in with" {
  for (now, id, lane_id, arrives, is_fine) in [
    (6, "1", "a", 6, true),
    (5, "1", "a", 6, false),  // It hasn't rolled in.
    (6, "1", "z", 6, false),  // It moves.
    (8, "1", "a", 7, false),  // Its arrival is corrected.
    (8, "2", "z", 6, false),  // It's new.
  ] {
    later = Load { ..load("ann", placed(lane_id, 3, arrives, 20)), departure_at_entry: hour(12) }
    expect is_allowed("ann", at: now, db => db.loads.put(id, later)) == is_fine
  }
}

fn set_lock(edit db: State, is_locked: Bool) {
  _ = db.loads.update("1", load => { load.is_locked = is_locked })
}

test "only a floor manager can lock or unlock a load" {
  (role, was_locked) = (each(0, manager), each(false, true))
  expect is_allowed("ann", role, is_locked: was_locked, db => set_lock(edit db, not was_locked))
    == (role == manager)

  born_locked = Load { ..load("ann", placed("a", 1, 6, 12)), is_locked: true }
  expect not is_allowed("ann", db => db.loads.put("2", born_locked))
}

test "a locked load isn't changed, moved or removed, even by a floor manager" {
  later = Load { ..load("ann", placed("a", 3, 6, 13)), is_locked: each(false, true) }
  expect not is_allowed("ann", manager, is_locked: true, db => db.loads.put("1", later))
  expect not is_allowed("ann", manager, is_locked: true, db => db.loads.remove("1"))
}

fn replanned(lane_id: Str, manager_id: Str) -> Load {
  Load {
    ..load("ann", placed(lane_id, 3, 6, 12)),
    replanned: Replanned { from_lane: "A", manager_id },
  }
}

test "only a floor manager replans a load, in their own name and before it rolls in" {
  for (role, now, id, lane_id, manager_id, is_fine) in [
    (manager, 5, "1", "z", "ann", true),
    (0, 5, "1", "z", "ann", false),
    (manager, 6, "1", "z", "ann", false),  // Even in its first minute.
    (manager, 5, "1", "z", "bo", false),
    (manager, 5, "1", "a", "ann", false),  // It hasn't moved.
    (manager, 5, "2", "z", "ann", false),  // It's new.
  ] {
    moved = replanned(lane_id, manager_id)
    expect is_allowed("ann", role, at: now, db => db.loads.put(id, moved)) == is_fine
  }
}

// Lane "a" after decades of use. A load of one trolley came every hour, and stayed for two.
const long_history = 100_000

fn much_used() -> State {
  var db = State {}
  db.lanes.insert("a", lane(5))
  for number in 0..long_history {
    db.loads.insert("{number}", load("ann", placed("a", 1, number, number + 2)))
  }

  db
}

// Work that grows with the square of the history would overrun this test's time.
test "a new release checks a long history in good time" {
  var db = much_used()
  expect db.all_loads_fit()
  db.loads.insert("too many", load("ann", placed("a", 4, 77_777, 77_778)))
  expect not db.all_loads_fit()
}

test "a question about all of a long history is answered in good time" {
  (before, all_of_it) = (much_used(), stay(0, long_history))
  bulbs = Placement { lane_id: "a", trolleys: 3, stay: all_of_it }
  var after = copy before
  match each("offer", "load", "length") {
    "offer" => {
      others = before.rows_in("a", all_of_it).map(occupant_of)
      newcomer = Occupant { id: "bulbs", placement: bulbs }
      expect advice.prospect(newcomer, Lengths { current: 5 }, others).spare == 0
    }
    "load" => after.add_load("bulbs", load("ann", bulbs))
    else => after.change_lane("a", "A", 2, since: hour(0))
  }

  var tx = saved_state.fake_tx("ann", hour(0), manager)
  saved_state.run_rules(before, after, edit tx)
  expect tx.broken_rule is none
}

test "a replan doesn't read a lane's long history for each of its moves" {
  var before = much_used(), moves = List<Move>()
  before.lanes.insert("z", Lane { ..lane(5), name: "Z" })
  for number in long_history..long_history + 1000 {
    was = placed("z", 1, number, number + 1)
    before.loads.insert("{number}", load("ann", was))
    moves.push(Move { id: "{number}", was, lane_id: "a" })
  }

  var after = copy before, tx = saved_state.fake_tx("bo", hour(0), manager)
  expect after.make_moves(moves, "bo", hour(0)) == 0
  saved_state.run_rules(before, after, edit tx)
  expect tx.broken_rule is none
}
