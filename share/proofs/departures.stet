// Why the departures' pulls add up to the count in pull_count.stet.
part of departures

proof fn pulls_add_up<T: Owned + Copy>(
  trucks: [Departure<T>],
  loads: [T],
  placement_of: fn(T) -> Placement,
  span: Stay,
) {
  require every truck in trucks {
    span.includes(truck.at) and truck.is_right(loads, placement_of)
  }

  require every load in loads {
    if span.includes(placement_of(load).stay.leaves) {
      any truck in trucks { truck.takes(placement_of(load)) }
    }
  }

  require trucks.all_distinct(it => (it.at, it.lane_id))
  claim trucks.sum(it => it.pulls) == pulls_during(loads.map(placement_of), span)

  // Counting truck by truck gives the same as counting load by load.
  placements = loads.map(placement_of)
  prove every front in placements {
    front.trolleys * pull_times(front, placements).count(it => span.includes(it))
      == trucks.sum(truck => if truck.pulls_aside(front, placements) { front.trolleys } else { 0 })
  } by {
    pulled_once_for_each_truck(trucks, front, placements, span)
  }

  prove every truck in trucks {
    truck.pulls == placements.sum(front => if truck.pulls_aside(front, placements) {
      front.trolleys
    } else {
      0
    })
  } by {
    counts_what_it_pulls(truck, loads, placement_of)
  }

  sum_by_rows_or_columns(
    trucks,
    placements,
    (truck, front) => if truck.pulls_aside(front, placements) { front.trolleys } else { 0 },
    truck => truck.pulls,
    front => front.trolleys * pull_times(front, placements).count(it => span.includes(it)),
  )
}

proof fn counts_what_it_pulls<T: Owned + Copy>(
  truck: Departure<T>,
  loads: [T],
  placement_of: fn(T) -> Placement,
) {
  require truck.is_right(loads, placement_of)
  claim truck.pulls
    == loads.map(placement_of).sum(front => if truck.pulls_aside(front, loads.map(placement_of)) {
      front.trolleys
    } else {
      0
    })
}

proof fn pulled_once_for_each_truck<T: Owned + Copy>(
  trucks: [Departure<T>],
  front: Placement,
  loads: [Placement],
  span: Stay,
) {
  require every truck in trucks { span.includes(truck.at) }
  require every load in loads {
    if span.includes(load.stay.leaves) {
      any truck in trucks { truck.takes(load) }
    }
  }

  require trucks.all_distinct(it => (it.at, it.lane_id))
  claim front.trolleys * pull_times(front, loads).count(it => span.includes(it))
    == trucks.sum(truck => if truck.pulls_aside(front, loads) { front.trolleys } else { 0 })

  held_up = trucks.filter(it => it.pulls_aside(front, loads))
  pull_count.same_moments(
    held_up.map(it => it.at),
    pull_times(front, loads).filter(it => span.includes(it)),
  )
  filter_sum(trucks, it => it.pulls_aside(front, loads), _ => front.trolleys)
  sum_bounds(held_up, _ => front.trolleys, front.trolleys, front.trolleys)
}
