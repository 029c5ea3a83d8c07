// Changes to the lanes and loads. Each tells the person why it's refused, if it would overfill a
// lane. A mutation asks access.stet before it calls these, and the rules run afterwards.
part of state

// ## Lanes

pub fn State.add_lane(edit self, id: Str, take lane: Lane) { @lanes.insert(id, lane) }

// The lane keeps its old length for the hours before `since`. One that has never had a load
// doesn't, or a slip in setting it up would keep out the loads that are already standing there.
pub fn State.change_lane(edit self, id: Str, name: LaneName, length: Length, since: Moment) {
  // It has its new length from then on, and every other lane keeps its own.
  claim if succeeds {
    every moment: Moment {
      @length_of(id, moment)
        == if moment < since and @has_loads_in(id) {
          (old self).length_of(id, moment)
        } else {
          length
        }
    }
  }

  claim @lanes.differs_only_at(old @lanes, id)
  claim if succeeds and (old self).is_valid() { @is_valid() }

  var lane = @saved_lane(id)
  lane.name = name
  if @has_loads_in(id) {
    lane.lengths.change(length, since)
  } else {
    lane.lengths = Lengths { current: length }
  }

  @lanes.put(id, lane)

  tightest = @room_in(id, Stay { arrives: since, leaves: end_of_time })
  if tightest.free >= 0 { return }
  trolleys = (length - tightest.free).with_noun("trolley", "trolleys")
  when = store_time.day_and_clock(tightest.at)
  fail calls.invalid("It has to hold {trolleys} on {when}. Move some loads first.", field: "length")
}

pub fn State.remove_lane(edit self, id: Str) {
  claim if succeeds and (old self).is_valid() { @is_valid() }

  if @has_loads_in(id) {
    fail calls.invalid("That lane has loads, past or planned. To close it, set its length to 0.")
  }

  @lanes.remove(id)
}

// ## Loads

pub fn State.remove_load(edit self, id: Str) { @loads.remove(id) }

// A failed mutation saves nothing, so these two measure the room with the load in its place.
pub fn State.add_load(edit self, id: Str, load: Load) {
  claim if succeeds and (old self).is_valid() { @is_valid() }

  @loads.insert(id, load)
  @check_room(load.placement)
}

pub fn State.put_load(edit self, id: Str, load: Load) {
  claim if succeeds and (old self).is_valid() { @is_valid() }

  @loads.put(id, load)
  @check_room(load.placement)
}

// Says why a load that has just been saved doesn't fit, if it doesn't.
fn State.check_room(self, placement: Placement) {
  // The rules would all hold if every load were refused, so this claims exactly when one is.
  claim succeeds == @is_within_length(placement.lane_id, placement.stay)

  Placement { lane_id, trolleys, stay } = placement
  tightest = @room_in(lane_id, stay)
  if tightest.free >= 0 { return }

  lane = @lanes.get(lane_id) else fail calls.invalid("That lane has been removed. Choose another.")
  spare = tightest.free + trolleys
  how_many = if spare > 0 { "only {spare}" } else { "none" }
  when = store_time.day_and_clock(tightest.at)
  fail calls.invalid("Lane {lane.name} has room for {how_many} of these trolleys on {when}.")
}

// ## One load among several

// For a replan or a late truck, which measures the room itself once all of its loads are in place.
// Returns how far the whole store's count has risen, which is negative if it has fallen.
fn State.replace_load(edit self, id: Str, load: Load) -> Int {
  claim if succeeds { @load_row(id) == load }
  claim if succeeds {
    result == total_pulls(@occupants()) - total_pulls((old self).occupants())
  }

  claim @loads.differs_only_at(old @loads, id)
  claim identical(self, State { ..old self, loads: @loads })

  // Both placements are weighed while the load is out of the plan.
  was = @saved_load(id)
  @loads.remove(id)
  spec without = self
  proof one_more_row(without, old self, id, was)
  rise = @pulls_added_by(load.occupant(id)) - @pulls_added_by(was.occupant(id))
  @loads.put(id, load)
  proof one_more_row(without, self, id, load)
  rise
}

fn State.pulls_added_by(self, load: Occupant) -> Int {
  claim result == added_pulls(load, @occupants())

  neighbors = @rows_in(load.placement.lane_id, load.placement.stay).map(occupant_of)
  proof same_choice(@load_rows(), it => it.is_in(load.placement.lane_id, load.placement.stay))
  proof pull_count.only_neighbors_matter(load, neighbors, @occupants())
  pulls_caused_by(load, neighbors).total()
}
