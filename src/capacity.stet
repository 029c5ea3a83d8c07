// The rule that no lane exceeds its length at any time: what it means, and the tests that
// `State.invariants` makes for it.
part of state

// ## What the rule means

spec fn State.trolleys_in(self, lane_id: Str, moment: Moment) -> Int {
  places_taken(@loads.entries(), lane_id, moment)
}

spec fn places_taken(rows: [(Text, Load)], lane_id: Str, moment: Moment) -> Int {
  rows.sum(row => row.1.placement.places_in(lane_id, moment))
}

spec fn State.length_of(self, lane_id: Str, moment: Moment) -> Int {
  if @lanes.row(lane_id) is some(lane) { lane.lengths.at(moment) } else { 0 }
}

spec fn State.is_within_length(self, lane_id: Str, stay: Stay) -> Bool {
  every moment: Moment {
    if stay.includes(moment) { @trolleys_in(lane_id, moment) <= @length_of(lane_id, moment) }
  }
}

spec fn State.is_valid(self) -> Bool {
  every id: Text {
    if @loads.row(id) is some(load) {
      @is_within_length(load.placement.lane_id, load.placement.stay)
    }
  }
}

pub proof fn new_state_is_valid() { claim State {}.is_valid() }

pub proof fn no_lane_exceeds_its_length(db: State, lane_id: Str, moment: Moment) {
  require db.is_valid()
  claim db.trolleys_in(lane_id, moment) <= db.length_of(lane_id, moment)
}

pub proof fn every_load_has_its_lane(db: State, id: Str) {
  require db.is_valid()
  claim if db.loads.row(id) is some(load) { db.lanes.row(load.placement.lane_id) is not none }
}

// ## How it's tested

const start_of_time = Moment.checked_from_micros(-(1 << 59)) else never
pub const end_of_time = Moment.checked_from_micros(1 << 59) else never
const all_time = Stay { arrives: start_of_time, leaves: end_of_time }

// Stops any change that overfills a lane, even one that no mutation makes today. It only looks at
// what has changed, and at a few moments.
fn State.guard_capacity(self, before: State, edit checks: saved_state.Checks) {
  // The store passes an empty State at a start, and otherwise the one that this change began with.
  spec is_comparable = before.loads.size() == 0 or @loads.has_same_origin(before.loads)
  claim if is_comparable and before.is_valid() and checks.have_passed() { @is_valid() }

  loads_fit = if before.loads.size() == 0 { @all_loads_fit() } else { @new_loads_fit(before) }
  checks.guard_rule("a load fits in its lane for its whole stay", loads_fit)

  lanes_fit = @lanes_still_fit(before)
  checks.guard_rule("a lane isn't shortened or removed from under its loads", lanes_fit)

  prove if is_comparable
      and before.is_valid()
      and loads_fit
      and lanes_fit
      and before.loads.size() > 0 {
    @is_valid()
  } by {
    prove every lane_id: Text {
      every moment: Moment { @trolleys_in(lane_id, moment) <= @length_of(lane_id, moment) }
    } by {
      only_changes_overfill(before, self, lane_id, moment)
    }
  }
}

// The room that the saved loads leave in a lane. One that doesn't exist has a length of 0.
fn State.room_in(self, lane_id: Str, stay: Stay) -> Room {
  claim (result.free >= 0) == @is_within_length(lane_id, stay)

  room_during(lane_id, @lengths_of(lane_id), @placements_in(lane_id, stay), stay)
}

fn State.fits(self, placement: Placement) -> Bool {
  claim result == @is_within_length(placement.lane_id, placement.stay)

  @room_in(placement.lane_id, placement.stay).free >= 0
}

fn State.all_loads_fit(self) -> Bool {
  claim result == @is_valid()

  // Each lane is measured once, since measuring one reads all of its loads.
  in_use = Set.of(@loads.all().values().map(load => load.placement.lane_id)).into_list()
  prove every id: Text {
    if @loads.row(id) is some(load) {
      in_use.has(load.placement.lane_id) and all_time.covers(load.placement.stay)
    }
  }

  prove every id in in_use {
    if @is_valid() { @is_within_length(id, all_time) }
  } by {
    prove every moment: Moment {
      if @is_valid() { @trolleys_in(id, moment) <= @length_of(id, moment) }
    } by {
      if @is_valid() { no_lane_exceeds_its_length(self, id, moment) }
    }
  }

  in_use.all(id => @room_in(id, all_time).free >= 0)
}

spec fn State.has_room_for_new_loads(self, before: State) -> Bool {
  every id: Text {
    if @loads.row(id) is some(load) and before.loads.row(id)?.placement != load.placement {
      @is_within_length(load.placement.lane_id, load.placement.stay)
    }
  }
}

fn State.new_loads_fit(self, before: State) -> Bool {
  claim if result and @loads.has_same_origin(before.loads) { @has_room_for_new_loads(before) }

  // A proof can't follow `fits` inside the store's walk, so one walk lists the placements that are
  // new, and a second shows that each is among those that fit.
  var placed = List<Placement>()
  _ = @loads.all_new_values(
    before.loads,
    load => load.placement,
    it => {
      placed.push(it)
      true
    },
  )

  fitting = placed.filter(it => @fits(it))
  @loads.all_new_values(before.loads, load => load.placement, it => fitting.has(it))
}

fn State.lanes_still_fit(self, before: State) -> Bool {
  claim if result {
    every id: Text {
      every moment: Moment {
        if @length_of(id, moment) < before.length_of(id, moment) {
          @trolleys_in(id, moment) <= @length_of(id, moment)
        }
      }
    }
  }

  before.lanes.all().to_list().all(((id, lane)) => @lane_still_fits(id, lane.lengths))
}

fn State.lane_still_fits(self, id: Str, was: Lengths) -> Bool {
  claim if result {
    every moment: Moment {
      if @length_of(id, moment) < was.at(moment) {
        @trolleys_in(id, moment) <= @length_of(id, moment)
      }
    }
  }

  since = first_difference(was, @lengths_of(id))
  since == end_of_time or @room_in(id, Stay { arrives: since, leaves: end_of_time }).free >= 0
}

// The two agree before this moment, so the lane's history up to it needn't be tested again.
fn first_difference(was: Lengths, now: Lengths) -> Moment {
  claim every moment: Moment {
    if moment < result { was.at(moment) == now.at(moment) }
  }

  if was == now { return end_of_time }
  last = now.earlier.last() else return start_of_time
  is_one_step = now.earlier == was.earlier + [last] and last.length == was.current
  if is_one_step { last.until } else { start_of_time }
}

fn State.lengths_of(self, lane_id: Str) -> Lengths {
  @lanes.get(lane_id)?.lengths else Lengths { current: 0 }
}

// The index and the filter leave out no load that's in the lane during the stay.
fn State.placements_in(self, lane_id: Str, stay: Stay) -> List<Placement> {
  claim every moment: Moment {
    if stay.includes(moment) {
      result.sum(it => it.places_in(lane_id, moment)) == @trolleys_in(lane_id, moment)
    }
  }

  rows = @rows_in(lane_id, stay)
  prove every moment: Moment {
    if stay.includes(moment) {
      places_taken(rows, lane_id, moment) == @trolleys_in(lane_id, moment)
    }
  }

  rows.map(row => row.1.placement)
}

proof fn part_takes_no_more(
  some_rows: [(Text, Load)],
  all_rows: [(Text, Load)],
  lane_id: Str,
  moment: Moment,
) {
  require every i in 0..some_rows.size {
    every j in 0..i { some_rows[i].0 != some_rows[j].0 }
  }

  require every row in some_rows {
    row.1.placement.places_in(lane_id, moment) == 0
      or any other in all_rows { other.0 == row.0 and other.1.placement == row.1.placement }
  }

  claim places_taken(some_rows, lane_id, moment) <= places_taken(all_rows, lane_id, moment)

  if some_rows.last() is some(last) {
    rest = some_rows[..some_rows.size - 1]
    if all_rows.find_where(it => it.0 == last.0 and it.1.placement == last.1.placement)
        is some(at) {
      part_takes_no_more(rest, all_rows.without(at), lane_id, moment)
    } else {
      part_takes_no_more(rest, all_rows, lane_id, moment)
    }
  }
}

// A lane can only overflow at a moment when it has a new placement, or has become shorter.
proof fn only_changes_overfill(before: State, after: State, lane_id: Str, moment: Moment) {
  require before.is_valid()
  require after.has_room_for_new_loads(before)
  claim after.trolleys_in(lane_id, moment)
    <= max(after.length_of(lane_id, moment), before.length_of(lane_id, moment))

  if after.trolleys_in(lane_id, moment) > after.length_of(lane_id, moment) {
    part_takes_no_more(after.loads.entries(), before.loads.entries(), lane_id, moment)
  }
}

// So a change to several loads need only measure the room for their new placements.
proof fn stays_valid(before: State, after: State) {
  require identical(after.lanes, before.lanes) and after.has_room_for_new_loads(before)
  claim if before.is_valid() { after.is_valid() }

  if before.is_valid() {
    prove every lane_id: Text {
      every moment: Moment {
        after.trolleys_in(lane_id, moment) <= after.length_of(lane_id, moment)
      }
    } by {
      only_changes_overfill(before, after, lane_id, moment)
    }
  }
}
