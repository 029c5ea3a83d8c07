// How much room a lane has over a stretch of time.
import ./lengths { Lengths }
import ./placement { Placement, Stay }

// The fewest places that are free, and the first moment at which it's that few. `free` is negative
// if the lane overflows.
pub data Room { free: Int, at: Moment }

pub fn free_at(lane_id: Str, lengths: Lengths, placements: [Placement], moment: Moment) -> Int {
  lengths.at(moment) - placements.sum(it => it.places_in(lane_id, moment))
}

pub fn room_during(lane_id: Str, lengths: Lengths, placements: [Placement], stay: Stay) -> Room {
  claim stay.includes(result.at) and result.free == free_at(lane_id, lengths, placements, result.at)
  claim every moment: Moment {
    if stay.includes(moment) { result.free <= free_at(lane_id, lengths, placements, moment) }
  }

  // A lane only gets tighter when a load arrives or its length changes.
  changes = placements.map(it => it.stay.arrives) + lengths.earlier.map(it => it.until)
  moments = [stay.arrives] + changes.filter(it => stay.includes(it))

  // So any other moment has at least as much room as the last of these before it.
  prove every moment: Moment {
    if stay.includes(moment) {
      any earlier in moments {
        free_at(lane_id, lengths, placements, earlier)
          <= free_at(lane_id, lengths, placements, moment)
      }
    }
  } by {
    if stay.includes(moment) {
      latest = moments.filter(it => it <= moment).max() else stay.arrives
      sum_le(placements, it => it.places_in(lane_id, moment), it => it.places_in(lane_id, latest))
      prove lengths.at(latest) == lengths.at(moment)
    }
  }

  at = moments.min_by(it => (free_at(lane_id, lengths, placements, it), it)) else never
  Room { free: free_at(lane_id, lengths, placements, at), at }
}
