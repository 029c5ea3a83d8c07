// How much room a lane has over a stretch of time.
import ./lengths { Lengths }
import ./placement { Placement, Stay }

// The fewest places that are free, and the first moment at which it's that few. `free` is negative
// if the lane overflows.
pub data Room { free: Int, at: Moment }

pub fn free_at(lane_id: Str, lengths: Lengths, placements: [Placement], moment: Moment) -> Int {
  lengths.at(moment) - placements.sum(it => it.places_in(lane_id, moment))
}

// Whether `room` is the least that the lane has during the stay.
spec fn Room.is_tightest(
  self,
  lane_id: Str,
  lengths: Lengths,
  placements: [Placement],
  stay: Stay,
) -> Bool {
  stay.includes(@at)
    and @free == free_at(lane_id, lengths, placements, @at)
    and every moment: Moment {
      if stay.includes(moment) { @free <= free_at(lane_id, lengths, placements, moment) }
    }
}

const few_arrivals = 32

// A stay can span years of loads, and counting them all at each arrival would take the square of
// that. So a busy stay is measured in halves, each with just its own loads.
pub fn room_during(lane_id: Str, lengths: Lengths, placements: [Placement], stay: Stay) -> Room {
  claim result.is_tightest(lane_id, lengths, placements, stay)

  present = placements.filter(it => it.stay.overlaps(stay))
  prove every moment: Moment {
    if stay.includes(moment) {
      free_at(lane_id, lengths, present, moment) == free_at(lane_id, lengths, placements, moment)
    }
  }

  arrivals = present.map(it => it.stay.arrives).filter(it => stay.arrives < it).sorted()
  if arrivals.size <= few_arrivals { return room_by_counting(lane_id, lengths, present, stay) }

  middle = arrivals[arrivals.size / 2]

  // allow(may-not-terminate): each half has at most half of the arrivals.
  early = room_during(lane_id, lengths, present, Stay { ..stay, leaves: middle })
  late = room_during(lane_id, lengths, present, Stay { ..stay, arrives: middle })
  if early.free <= late.free { early } else { late }
}

fn room_by_counting(lane_id: Str, lengths: Lengths, placements: [Placement], stay: Stay) -> Room {
  claim result.is_tightest(lane_id, lengths, placements, stay)

  // A lane only gets tighter when a load arrives or its length changes.
  changes = placements.map(it => it.stay.arrives) + lengths.earlier.map(it => it.until)
  moments = [stay.arrives] + changes.filter(it => stay.includes(it))

  // So any other moment has at least as much room as the last of these before it.
  prove every moment: Moment {
    if stay.includes(moment) {
      any earlier in moments {
        free_at(lane_id, lengths, placements, earlier)
          <= free_at(lane_id, lengths, placements, moment)
      }
    }
  } by {
    if stay.includes(moment) {
      latest = moments.filter(it => it <= moment).max() else stay.arrives
      sum_le(placements, it => it.places_in(lane_id, moment), it => it.places_in(lane_id, latest))
      prove every it in lengths.earlier {
        if latest < it.until <= moment { moments.has(it.until) }
      }

      proof lengths.stays_the_same(latest, moment)
    }
  }

  at = moments.min_by(it => (free_at(lane_id, lengths, placements, it), it)) else never
  Room { free: free_at(lane_id, lengths, placements, at), at }
}
