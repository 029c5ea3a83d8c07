// What the floor has to do each time that a truck comes.
import ./blocking { blocks_any, depth_order }
import ./placement { Placement, Stay }

// The loads that leave one lane at one moment, and those that are pulled aside for them. Each list
// goes from the entrance inward.
pub data Departure<T: Owned> {
  at: Moment,
  lane_id: Text,
  leaving: List<T>,
  in_the_way: List<T>,
  pulls: Int,
}

// The departures within `span`, earliest first. `loads` has to include all that are there in it.
pub fn departures<T: Owned + Copy>(
  loads: [T],
  placement_of: fn(T) -> Placement,
  span: Stay,
) -> List<Departure<T>> {
  var by_lane = Map<Text, List<T>>()
  for load in loads.sorted_by(it => depth_order(placement_of(it).stay)).reversed() {
    by_lane.get_or_insert(placement_of(load).lane_id, []).push(load)
  }

  var found = List<Departure<T>>()
  for lane_id, in_lane in by_lane {
    for at in Set.of(in_lane.map(it => placement_of(it).stay.leaves)) {
      if not span.includes(at) { continue }
      leaving = in_lane.filter(it => placement_of(it).stay.leaves == at)
      behind = leaving.map(it => placement_of(it))
      in_the_way = in_lane.filter(it => blocks_any(placement_of(it), behind))
      pulls = in_the_way.sum(it => placement_of(it).trolleys)
      found.push(Departure { at, lane_id, leaving, in_the_way, pulls })
    }
  }

  found.sorted_by(it => (it.at, it.lane_id[..]))
}
