// Putting off the loads of a truck that's late.
part of state

// A truck isn't saved. It's whichever loads leave for one customer in one minute, from any lane.
pub data Truck { customer: Text, leaves: Moment }

pub spec fn Truck.takes(self, load: Load) -> Bool {
  load.placement.stay.leaves == @leaves
    and unicode.name_key(load.customer) == unicode.name_key(@customer)
}

// Whether it's `was` with a departure that's 30 minutes later, and says who changed it. If it
// has rolled in, it keeps its place in the lane's order.
pub spec fn Load.is_put_off(self, was: Load, user_id: Text, now: Moment) -> Bool {
  stay = Stay { arrives: was.placement.stay.arrives, leaves: was.placement.stay.leaves + 30m }
  is_later = self == Load {
    ..was,
    placement: Placement { ..was.placement, stay },
    last_change: LastChange { kind: :changed, user_id, at: now },
    departure_at_entry: @departure_at_entry,
  }

  is_later
    and if stay.arrives <= now {
      (@departure_at_entry else stay.leaves)
        == (was.departure_at_entry else was.placement.stay.leaves)
    }
}

// Whether the loads that have these ids are put off, and every other is as it was.
spec fn State.has_put_off(self, before: State, ids: [Text], user_id: Text, now: Moment) -> Bool {
  every id: Text {
    if ids.has(id) {
      before.load_row(id) is some(was)
        and @load_row(id) is some(load)
        and load.is_put_off(was, user_id, now)
    } else {
      @load_row(id) == before.load_row(id)
    }
  }
}

// Returns how far the whole store's count of trolleys to pull aside has risen, which is negative if
// it has fallen.
pub fn State.put_off_loads(edit self, ids: [Text], user_id: Str, now: Moment) -> Int {
  proved require ids.all_distinct(id => id)
  claim if succeeds { @has_put_off(old self, ids, user_id, now) }
  claim if succeeds {
    result == total_pulls(@occupants()) - total_pulls((old self).occupants())
  }

  claim if succeeds and (old self).is_valid() { @is_valid() }
  claim identical(self, State { ..old self, loads: @loads })

  var rise = 0
  for done, id in ids {
    invariant @has_put_off(old self, ids[..done], user_id, now)
    invariant rise == total_pulls(@occupants()) - total_pulls((old self).occupants())

    rise += @put_off_load(id, user_id, now)
  }

  // The room is measured with them all in place, so that a refusal gives the whole truck's figure.
  for done, id in ids {
    invariant every measured in ids[..done] {
      @load_row(measured)?.placement is some(it) and @is_within_length(it.lane_id, it.stay)
    }

    @check_room_to_stay(@saved_load(id).placement)
  }

  prove @has_room_for_new_loads(old self)
  proof stays_valid(old self, self)
  rise
}

fn State.put_off_load(edit self, id: Str, user_id: Str, now: Moment) -> Int {
  claim if succeeds {
    (old self).load_row(id) is some(was)
      and @load_row(id) is some(later)
      and later.is_put_off(was, user_id, now)
  }

  claim if succeeds {
    result == total_pulls(@occupants()) - total_pulls((old self).occupants())
  }

  claim @loads.differs_only_at(old @loads, id)
  claim identical(self, State { ..old self, loads: @loads })

  load = @saved_load(id)
  placement = Placement { ..load.placement, stay: load.placement.stay.put_off() }
  last_change = LastChange { kind: :changed, user_id, at: now }
  @replace_load(id, Load { ..load.with_placement(placement, now), last_change })
}

fn State.check_room_to_stay(self, placement: Placement) {
  // The rules would all hold if every truck were refused, so this claims exactly when one is.
  claim succeeds == @is_within_length(placement.lane_id, placement.stay)

  tightest = @room_in(placement.lane_id, placement.stay)
  if tightest.free >= 0 { return }

  lane = @saved_lane(placement.lane_id)
  places = (-tightest.free).with_noun("place", "places")
  when = store_time.day_and_clock(tightest.at)
  fail calls.invalid(
    "Nothing was put off, since lane {lane.name} would be {places} short on {when}."
  )
}
