// What the floor has to do each time that loads leave a lane.
part proofs/departures

import ./blocking { blocks_any, depth_order }
import ./occupant { Occupant }
import ./placement { Stay }
import ./pull_count { is_pulled_at, pull_times, pulls_during }

// The loads that leave one lane at one moment, for any customer, and those that are pulled aside
// for them. Each list goes from the entrance inward.
pub data Departure<T: Owned> {
  at: Moment,
  lane_id: Text,
  leaving: List<T>,
  in_the_way: List<T>,
  pulls: Int,
}

// The departures within `span`, earliest first. `loads` has to include all that are there in it.
pub fn departures<T: Owned + Copy>(
  loads: [T],
  occupant_of: fn(T) -> Occupant,
  span: Stay,
) -> List<Departure<T>> {
  // Each load that leaves within the span is in exactly one departure, and they come in order.
  claim every departure in result {
    span.includes(departure.at) and departure.is_right(loads, occupant_of)
  }

  claim every load in loads {
    if span.includes(occupant_of(load).placement.stay.leaves) {
      any departure in result { departure.takes(occupant_of(load)) }
    }
  }

  claim result.all_distinct(it => (it.at, it.lane_id))
  claim every i in 1..result.size { result[i - 1].at <= result[i].at }
  claim result.sum(it => it.pulls) == pulls_during(loads.map(occupant_of), span)

  from_entrance = loads.sorted_by(it => depth_order(occupant_of(it))).reversed()
  prove is_permutation(from_entrance, loads)
  by_lane = from_entrance.group_by(it => occupant_of(it).placement.lane_id)
  going = loads.map(it => occupant_of(it).placement).filter(it => span.includes(it.stay.leaves))
  slots = Set.of(going.map(it => (it.stay.leaves, it.lane_id))).into_list().sorted()
  prove slots.all_distinct(it => it)
  prove every slot in slots {
    any load in loads {
      occupant_of(load).placement.stay.leaves == slot.0
        and occupant_of(load).placement.lane_id == slot.1
        and span.includes(slot.0)
    }
  }

  prove every load in loads {
    if span.includes(occupant_of(load).placement.stay.leaves) {
      slots.has((occupant_of(load).placement.stay.leaves, occupant_of(load).placement.lane_id))
    }
  }

  var found = List<Departure<T>>()
  for done, (at, lane_id) in slots {
    invariant found.size == done
    invariant every i, departure in found {
      departure.at == slots[i].0 and departure.lane_id == slots[i].1
    }

    invariant every departure in found { departure.is_right(loads, occupant_of) }

    found.push(departure_from(by_lane[lane_id], occupant_of, at, lane_id, proof_only(loads)))
  }

  proof pulls_add_up(found, loads, occupant_of, span)
  found
}

fn departure_from<T: Owned + Copy>(
  in_lane: [T],
  occupant_of: fn(T) -> Occupant,
  at: Moment,
  lane_id: Text,
  loads: ProofOnly<List<T>>,
) -> Departure<T> {
  proved require is_permutation(
    in_lane,
    loads.filter(it => occupant_of(it).placement.lane_id == lane_id),
  )
  proved require any load in loads {
    occupant_of(load).placement.stay.leaves == at and occupant_of(load).placement.lane_id == lane_id
  }

  claim result.at == at and result.lane_id == lane_id and result.is_right(loads, occupant_of)

  leaving = in_lane.filter(it => occupant_of(it).placement.stay.leaves == at)
  behind = leaving.map(it => occupant_of(it))
  prove every front in loads {
    blocks_any(occupant_of(front), behind)
      == (occupant_of(front).placement.lane_id == lane_id
        and is_pulled_at(occupant_of(front), loads.map(occupant_of), at))
  }

  in_the_way = in_lane.filter(it => blocks_any(occupant_of(it), behind))
  pulls = in_the_way.sum(it => occupant_of(it).placement.trolleys)
  Departure { at, lane_id, leaving, in_the_way, pulls }
}

spec fn Departure.takes(self, load: Occupant) -> Bool {
  load.placement.lane_id == @lane_id and load.placement.stay.leaves == @at
}

spec fn Departure.pulls_aside(self, front: Occupant, loads: [Occupant]) -> Bool {
  front.placement.lane_id == @lane_id and is_pulled_at(front, loads, @at)
}

// It lists just the loads that leave its lane then, and just those that block one of them.
spec fn Departure.is_right(self, loads: [T], occupant_of: fn(T) -> Occupant) -> Bool {
  @leaving.size > 0
    and is_permutation(@leaving, loads.filter(it => @takes(occupant_of(it))))
    and is_permutation(
      @in_the_way,
      loads.filter(it => @pulls_aside(occupant_of(it), loads.map(occupant_of))),
    )
    and @pulls == @in_the_way.sum(it => occupant_of(it).placement.trolleys)
}
