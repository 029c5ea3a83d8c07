// Putting off the loads of a truck that's late.
part of state

// A truck isn't saved. It's whichever loads leave for one customer in one minute, from any lane.
pub data Truck { customer: Text, leaves: Moment }

fn State.loads_on(self, truck: Truck) -> List<Text> {
  leaving = @loads.all_with_key(it => it.leaves, truck.leaves).keys()
  leaving.filter(id => @loads.read(id, load => load.is_for(truck.customer)) == true)
}

// Returns how far the whole store's count of trolleys to pull aside has risen, which is negative if
// it has fallen.
pub fn State.put_off_loads(edit self, ids: [Text], user_id: Str, now: Moment) -> Int {
  var rise = 0
  for id in ids { rise += @put_off_load(id, user_id, now) }

  // The room is measured with them all in place, so that a refusal gives the whole truck's figure.
  for id in ids { @check_room_to_stay(@saved_load(id).placement) }
  rise
}

fn State.put_off_load(edit self, id: Str, user_id: Str, now: Moment) -> Int {
  load = @saved_load(id)
  placement = Placement { ..load.placement, stay: load.placement.stay.put_off() }
  last_change = LastChange { kind: :changed, user_id, at: now }
  -@replace_load(id, Load { ..load, placement, last_change })
}

fn State.check_room_to_stay(self, placement: Placement) {
  tightest = @room_in(placement.lane_id, placement.stay)
  if tightest.free >= 0 { return }

  lane = @saved_lane(placement.lane_id)
  places = (-tightest.free).with_noun("place", "places")
  when = store_time.day_and_clock(tightest.at)
  fail calls.invalid(
    "Nothing was put off, since lane {lane.name} would be {places} short on {when}."
  )
}
