// Why a Plan, which has only some of the loads, finds all of a load's neighbors.
part of plan

proof fn neighbors_are_kept(in_lane: [Entry], loads: [Occupant], span: Stay, load: Occupant) {
  require span.covers(load.placement.stay)
  require is_permutation(
    in_lane.map(it => it.occupant),
    loads
      .filter(it => it.placement.touches(span))
      .filter(it => it.placement.lane_id == load.placement.lane_id),
  )
  claim is_permutation(
    in_lane.filter(it => it.is_beside(load)).map(it => it.occupant),
    load.neighbors_among(loads.filter(it => it.id != load.id)),
  )

  span_drops_no_neighbor(loads, span, load)
}

proof fn span_drops_no_neighbor(loads: [Occupant], span: Stay, load: Occupant) {
  require span.covers(load.placement.stay)
  claim identical(
    loads
      .filter(it => it.placement.touches(span))
      .filter(it => it.placement.lane_id == load.placement.lane_id)
      .filter(it => it.id != load.id and it.placement.stay.overlaps(load.placement.stay)),
    load.neighbors_among(loads.filter(it => it.id != load.id)),
  )

  if loads.size > 0 { span_drops_no_neighbor(loads[..loads.size - 1], span, load) }
}
