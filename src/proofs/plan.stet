// Why a Plan, which has only some of the loads, finds all of a load's neighbors.
part of plan

proof fn neighbors_are_kept(
  in_lane: [Entry],
  rows: [(Text, Load)],
  span: Stay,
  placement: Placement,
  except: Str,
) {
  require span.covers(placement.stay)
  require is_permutation(
    in_lane.map(it => (it.id, it.load)),
    rows
      .filter(row => row.1.placement.touches(span))
      .filter(row => row.1.placement.lane_id == placement.lane_id),
  )
  claim is_permutation(
    in_lane
      .filter(it => it.id != except and it.load.placement.stay.overlaps(placement.stay))
      .map(it => it.load.placement),
    rows
      .filter(row => row.0 != except)
      .map(row => row.1.placement)
      .filter(it => it.shares_lane_with(placement)),
  )

  kept = rows
    .filter(row => row.1.placement.touches(span))
    .filter(row => row.1.placement.lane_id == placement.lane_id)
  found = in_lane
    .map(it => (it.id, it.load))
    .filter(row => row.0 != except and row.1.placement.stay.overlaps(placement.stay))
  wanted = kept.filter(row => row.0 != except and row.1.placement.stay.overlaps(placement.stay))
  permutation_map(found, wanted, row => row.1.placement)
  entries_as_rows(in_lane, placement, except)
  span_drops_no_neighbor(rows, span, placement, except)
}

proof fn entries_as_rows(entries: [Entry], placement: Placement, except: Str) {
  claim identical(
    entries
      .map(it => (it.id, it.load))
      .filter(row => row.0 != except and row.1.placement.stay.overlaps(placement.stay))
      .map(row => row.1.placement),
    entries
      .filter(it => it.id != except and it.load.placement.stay.overlaps(placement.stay))
      .map(it => it.load.placement),
  )

  if entries.size > 0 {
    entries_as_rows(entries[..entries.size - 1], placement, except)
  }
}

proof fn span_drops_no_neighbor(
  rows: [(Text, Load)],
  span: Stay,
  placement: Placement,
  except: Str,
) {
  require span.covers(placement.stay)
  claim identical(
    rows
      .filter(row => row.1.placement.touches(span))
      .filter(row => row.1.placement.lane_id == placement.lane_id)
      .filter(row => row.0 != except and row.1.placement.stay.overlaps(placement.stay))
      .map(row => row.1.placement),
    rows
      .filter(row => row.0 != except)
      .map(row => row.1.placement)
      .filter(it => it.shares_lane_with(placement)),
  )

  if rows.size > 0 {
    span_drops_no_neighbor(rows[..rows.size - 1], span, placement, except)
  }
}
