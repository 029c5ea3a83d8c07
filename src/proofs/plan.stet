// Why a Plan, which has only some of the loads, finds all of a load's neighbors.
part of plan

proof fn neighbors_are_kept(in_lane: [Entry], loads: [Occupant], span: Stay, load: Occupant) {
  require span.covers(load.stay)
  require is_permutation(
    in_lane.map(it => it.occupant),
    loads.filter(it => it.stay.touches(span)).filter(it => it.lane_id == load.lane_id),
  )
  claim is_permutation(
    in_lane.filter(it => it.is_beside(load)).map(it => it.occupant),
    loads.filter(it => it.id != load.id).filter(it => it.shares_lane_with(load)),
  )

  entries_as_occupants(in_lane, load)
  span_drops_no_neighbor(loads, span, load)
}

proof fn entries_as_occupants(entries: [Entry], load: Occupant) {
  claim identical(
    entries.map(it => it.occupant).filter(it => it.id != load.id and it.stay.overlaps(load.stay)),
    entries.filter(it => it.is_beside(load)).map(it => it.occupant),
  )

  if entries.size > 0 { entries_as_occupants(entries[..entries.size - 1], load) }
}

proof fn span_drops_no_neighbor(loads: [Occupant], span: Stay, load: Occupant) {
  require span.covers(load.stay)
  claim identical(
    loads
      .filter(it => it.stay.touches(span))
      .filter(it => it.lane_id == load.lane_id)
      .filter(it => it.id != load.id and it.stay.overlaps(load.stay)),
    loads.filter(it => it.id != load.id).filter(it => it.shares_lane_with(load)),
  )

  if loads.size > 0 { span_drops_no_neighbor(loads[..loads.size - 1], span, load) }
}
