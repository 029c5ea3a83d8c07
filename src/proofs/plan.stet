// Why a Plan, which has only some of the loads, finds all of a load's neighbors.
part of plan

proof fn neighbors_are_kept(in_lane: [Entry], rows: [(Text, Load)], span: Stay, load: Occupant) {
  require span.covers(load.stay)
  require is_permutation(
    in_lane.map(it => (it.id, it.load)),
    rows
      .filter(row => row.1.placement.touches(span))
      .filter(row => row.1.placement.lane_id == load.lane_id),
  )
  claim is_permutation(
    in_lane
      .filter(it => it.id != load.id and it.load.placement.stay.overlaps(load.stay))
      .map(it => it.occupant()),
    rows
      .filter(row => row.0 != load.id)
      .map(row => row.1.occupant(row.0))
      .filter(it => it.shares_lane_with(load)),
  )

  kept = rows
    .filter(row => row.1.placement.touches(span))
    .filter(row => row.1.placement.lane_id == load.lane_id)
  found = in_lane
    .map(it => (it.id, it.load))
    .filter(row => row.0 != load.id and row.1.placement.stay.overlaps(load.stay))
  wanted = kept.filter(row => row.0 != load.id and row.1.placement.stay.overlaps(load.stay))
  permutation_map(found, wanted, row => row.1.occupant(row.0))
  entries_as_rows(in_lane, load)
  span_drops_no_neighbor(rows, span, load)
}

proof fn entries_as_rows(entries: [Entry], load: Occupant) {
  claim identical(
    entries
      .map(it => (it.id, it.load))
      .filter(row => row.0 != load.id and row.1.placement.stay.overlaps(load.stay))
      .map(row => row.1.occupant(row.0)),
    entries
      .filter(it => it.id != load.id and it.load.placement.stay.overlaps(load.stay))
      .map(it => it.occupant()),
  )

  if entries.size > 0 { entries_as_rows(entries[..entries.size - 1], load) }
}

proof fn span_drops_no_neighbor(rows: [(Text, Load)], span: Stay, load: Occupant) {
  require span.covers(load.stay)
  claim identical(
    rows
      .filter(row => row.1.placement.touches(span))
      .filter(row => row.1.placement.lane_id == load.lane_id)
      .filter(row => row.0 != load.id and row.1.placement.stay.overlaps(load.stay))
      .map(row => row.1.occupant(row.0)),
    rows
      .filter(row => row.0 != load.id)
      .map(row => row.1.occupant(row.0))
      .filter(it => it.shares_lane_with(load)),
  )

  if rows.size > 0 { span_drops_no_neighbor(rows[..rows.size - 1], span, load) }
}
