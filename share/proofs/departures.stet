// Why the departures' pulls add up to the count in pull_count.stet.
part of departures

proof fn pulls_add_up<T: Owned + Copy>(
  found: [Departure<T>],
  loads: [T],
  occupant_of: fn(T) -> Occupant,
  span: Stay,
) {
  require every departure in found {
    span.includes(departure.at) and departure.is_right(loads, occupant_of)
  }

  require every load in loads {
    if span.includes(occupant_of(load).placement.stay.leaves) {
      any departure in found { departure.takes(occupant_of(load)) }
    }
  }

  require found.all_distinct(it => (it.at, it.lane_id))
  claim found.sum(it => it.pulls) == pulls_during(loads.map(occupant_of), span)

  // Counting departure by departure gives the same as counting load by load.
  occupants = loads.map(occupant_of)
  prove every front in occupants {
    front.placement.trolleys * pull_times(front, occupants).count(it => span.includes(it))
      == found.sum(departure => if departure.pulls_aside(front, occupants) {
        front.placement.trolleys
      } else {
        0
      })
  } by {
    pulled_once_for_each_departure(found, front, occupants, span)
  }

  prove every departure in found {
    departure.pulls == occupants.sum(front => if departure.pulls_aside(front, occupants) {
      front.placement.trolleys
    } else {
      0
    })
  } by {
    counts_what_it_pulls(departure, loads, occupant_of)
  }

  sum_by_rows_or_columns(
    found,
    occupants,
    (departure, front) => if departure.pulls_aside(front, occupants) {
      front.placement.trolleys
    } else {
      0
    },
    departure => departure.pulls,
    front => front.placement.trolleys * pull_times(front, occupants).count(it => span.includes(it)),
  )
}

proof fn counts_what_it_pulls<T: Owned + Copy>(
  departure: Departure<T>,
  loads: [T],
  occupant_of: fn(T) -> Occupant,
) {
  require departure.is_right(loads, occupant_of)
  claim departure.pulls
    == loads.map(occupant_of).sum(front => if departure.pulls_aside(front, loads.map(occupant_of)) {
      front.placement.trolleys
    } else {
      0
    })
}

proof fn pulled_once_for_each_departure<T: Owned + Copy>(
  found: [Departure<T>],
  front: Occupant,
  loads: [Occupant],
  span: Stay,
) {
  require every departure in found { span.includes(departure.at) }
  require every load in loads {
    if span.includes(load.placement.stay.leaves) {
      any departure in found { departure.takes(load) }
    }
  }

  require found.all_distinct(it => (it.at, it.lane_id))
  claim front.placement.trolleys * pull_times(front, loads).count(it => span.includes(it))
    == found.sum(departure => if departure.pulls_aside(front, loads) {
      front.placement.trolleys
    } else {
      0
    })

  held_up = found.filter(it => it.pulls_aside(front, loads))
  pull_count.same_moments(
    held_up.map(it => it.at),
    pull_times(front, loads).filter(it => span.includes(it)),
  )
  filter_sum(found, it => it.pulls_aside(front, loads), _ => front.placement.trolleys)
  sum_bounds(
    held_up,
    _ => front.placement.trolleys,
    front.placement.trolleys,
    front.placement.trolleys,
  )
}
