// What the count of trolleys to pull aside means. None of this runs. The code works out its figures
// in quicker ways, and claims that they're these.
import ./blocking { blocks }
import ./occupant { Occupant }
import ./placement { Stay }

// Whether `front` is in the way of a load that leaves at that moment.
pub spec fn is_pulled_at(front: Occupant, loads: [Occupant], moment: Moment) -> Bool {
  any back in loads { back.placement.stay.leaves == moment and blocks(front, back) }
}

// The moments at which `front` is pulled aside. Each counts once, however many loads leave then.
pub spec fn pull_times(front: Occupant, loads: [Occupant]) -> [Moment] {
  claim every moment: Moment { result.has(moment) == is_pulled_at(front, loads, moment) }
  claim result.all_distinct(it => it)

  last = loads.last() else return []
  rest = pull_times(front, loads[..loads.size - 1])
  if blocks(front, last) and not rest.has(last.placement.stay.leaves) {
    rest + [last.placement.stay.leaves]
  } else {
    rest
  }
}

// All the trolleys that are pulled aside in a store that has these loads.
pub spec fn total_pulls(loads: [Occupant]) -> Int {
  loads.sum(front => front.placement.trolleys * pull_times(front, loads).size)
}

// Those of them that are pulled aside within `span`.
pub spec fn pulls_during(loads: [Occupant], span: Stay) -> Int {
  loads.sum(
    front => front.placement.trolleys * pull_times(front, loads).count(it => span.includes(it))
  )
}

pub proof fn a_whole_span_has_every_pull(loads: [Occupant], span: Stay) {
  require every load in loads { span.includes(load.placement.stay.leaves) }
  claim pulls_during(loads, span) == total_pulls(loads)

  prove every front in loads {
    pull_times(front, loads).count(it => span.includes(it)) == pull_times(front, loads).size
  }
}

pub proof fn only_those_present_matter(present: [Occupant], loads: [Occupant], span: Stay) {
  require is_permutation(present, loads.filter(it => it.placement.stay.touches(span)))
  claim pulls_during(present, span) == pulls_during(loads, span)

  // A load that leaves within the span is present, and so is any that's pulled aside for it.
  prove every front in loads {
    pull_times(front, loads).count(it => span.includes(it))
      == if front.placement.stay.touches(span) {
        pull_times(front, present).count(it => span.includes(it))
      } else {
        0
      }
  } by {
    same_moments(
      pull_times(front, loads).filter(it => span.includes(it)),
      pull_times(front, present).filter(it => span.includes(it)),
    )
  }
}

pub proof fn order_does_not_count(a: [Occupant], b: [Occupant]) {
  require is_permutation(a, b)
  claim total_pulls(a) == total_pulls(b)

  prove every front in a { pull_times(front, a).size == pull_times(front, b).size } by {
    same_moments(pull_times(front, a), pull_times(front, b))
  }
}

// The difference that one load makes to that count.
pub spec fn added_pulls(load: Occupant, others: [Occupant]) -> Int {
  opaque

  // A load never makes less work, so a lane with nothing to pull aside can't be bettered.
  claim result >= 0 by { one_more_load(load, others) }
  claim result == own_pulls(load, others) + pulls_to_get_out(load, others) by {
    one_more_load(load, others)
  }

  total_pulls(others + [load]) - total_pulls(others)
}

pub spec fn own_pulls(load: Occupant, others: [Occupant]) -> Int {
  load.placement.trolleys * pull_times(load, others).size
}

// This leaves out the trolleys that are pulled aside then anyway, for another load.
pub spec fn pulls_to_get_out(load: Occupant, others: [Occupant]) -> Int {
  others.sum(front => extra_pulls(front, load, others))
}

pub spec fn extra_pulls(front: Occupant, load: Occupant, others: [Occupant]) -> Int {
  if blocks(front, load) and not is_pulled_at(front, others, load.placement.stay.leaves) {
    front.placement.trolleys
  } else {
    0
  }
}

// The code weighs a load against its neighbors alone, which gives the same as the whole store.
pub proof fn only_neighbors_matter(load: Occupant, neighbors: [Occupant], others: [Occupant]) {
  require is_permutation(neighbors, load.neighbors_among(others))
  claim added_pulls(load, neighbors) == added_pulls(load, others)

  // Any load that it blocks is a neighbor, so it's pulled aside at the same moments.
  prove every moment: Moment {
    is_pulled_at(load, neighbors, moment) == is_pulled_at(load, others, moment)
  }

  same_moments(pull_times(load, neighbors), pull_times(load, others))

  // So is any load that leaves its lane with it, and has the same trolleys pulled aside anyway.
  prove every front in neighbors {
    extra_pulls(front, load, neighbors) == extra_pulls(front, load, others)
  }

  sum_same(neighbors, it => extra_pulls(it, load, neighbors), it => extra_pulls(it, load, others))
  prove pulls_to_get_out(load, neighbors) == pulls_to_get_out(load, others)
}

proof fn one_more_load(load: Occupant, others: [Occupant]) {
  claim total_pulls(others + [load])
    == total_pulls(others) + own_pulls(load, others) + pulls_to_get_out(load, others)

  fronts_with_one_more(others, load, others)
}

proof fn fronts_with_one_more(fronts: [Occupant], load: Occupant, others: [Occupant]) {
  claim fronts.sum(front => front.placement.trolleys * pull_times(front, others + [load]).size)
    == fronts.sum(front => front.placement.trolleys * pull_times(front, others).size)
      + fronts.sum(front => extra_pulls(front, load, others))

  if fronts.last() is some(last) {
    fronts_with_one_more(fronts[..fronts.size - 1], load, others)
  }
}

pub proof fn same_moments(a: [Moment], b: [Moment]) {
  require a.all_distinct(it => it) and b.all_distinct(it => it)
  require every moment: Moment { a.has(moment) == b.has(moment) }
  claim a.size == b.size

  pigeonhole(a, it => it, b)
  pigeonhole(b, it => it, a)
}
