// Why the departures' pulls add up to the count in pull_count.stet.
part of departures

proof fn pulls_add_up<T: Owned + Copy>(
  trucks: [Departure<T>],
  loads: [T],
  occupant_of: fn(T) -> Occupant,
  span: Stay,
) {
  require every truck in trucks {
    span.includes(truck.at) and truck.is_right(loads, occupant_of)
  }

  require every load in loads {
    if span.includes(occupant_of(load).placement.stay.leaves) {
      any truck in trucks { truck.takes(occupant_of(load)) }
    }
  }

  require trucks.all_distinct(it => (it.at, it.lane_id))
  claim trucks.sum(it => it.pulls) == pulls_during(loads.map(occupant_of), span)

  // Counting truck by truck gives the same as counting load by load.
  occupants = loads.map(occupant_of)
  prove every front in occupants {
    front.placement.trolleys * pull_times(front, occupants).count(it => span.includes(it))
      == trucks.sum(truck => if truck.pulls_aside(front, occupants) {
        front.placement.trolleys
      } else {
        0
      })
  } by {
    pulled_once_for_each_truck(trucks, front, occupants, span)
  }

  prove every truck in trucks {
    truck.pulls == occupants.sum(front => if truck.pulls_aside(front, occupants) {
      front.placement.trolleys
    } else {
      0
    })
  } by {
    counts_what_it_pulls(truck, loads, occupant_of)
  }

  sum_by_rows_or_columns(
    trucks,
    occupants,
    (truck, front) => if truck.pulls_aside(front, occupants) {
      front.placement.trolleys
    } else {
      0
    },
    truck => truck.pulls,
    front => front.placement.trolleys * pull_times(front, occupants).count(it => span.includes(it)),
  )
}

proof fn counts_what_it_pulls<T: Owned + Copy>(
  truck: Departure<T>,
  loads: [T],
  occupant_of: fn(T) -> Occupant,
) {
  require truck.is_right(loads, occupant_of)
  claim truck.pulls
    == loads.map(occupant_of).sum(front => if truck.pulls_aside(front, loads.map(occupant_of)) {
      front.placement.trolleys
    } else {
      0
    })
}

proof fn pulled_once_for_each_truck<T: Owned + Copy>(
  trucks: [Departure<T>],
  front: Occupant,
  loads: [Occupant],
  span: Stay,
) {
  require every truck in trucks { span.includes(truck.at) }
  require every load in loads {
    if span.includes(load.placement.stay.leaves) {
      any truck in trucks { truck.takes(load) }
    }
  }

  require trucks.all_distinct(it => (it.at, it.lane_id))
  claim front.placement.trolleys * pull_times(front, loads).count(it => span.includes(it))
    == trucks.sum(truck => if truck.pulls_aside(front, loads) {
      front.placement.trolleys
    } else {
      0
    })

  held_up = trucks.filter(it => it.pulls_aside(front, loads))
  pull_count.same_moments(
    held_up.map(it => it.at),
    pull_times(front, loads).filter(it => span.includes(it)),
  )
  filter_sum(trucks, it => it.pulls_aside(front, loads), _ => front.placement.trolleys)
  sum_bounds(
    held_up,
    _ => front.placement.trolleys,
    front.placement.trolleys,
    front.placement.trolleys,
  )
}
