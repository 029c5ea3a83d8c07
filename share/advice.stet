// Which lane is best for a load.
import ./blocking { Pulls, blocks, pulls_caused_by }
import ./lengths { Lengths }
import ./occupant { Occupant }
import ./pull_count { added_pulls }
import ./room { free_at, room_during }

// What putting a load in one lane would mean. `spare` is the places that would be left at the
// tightest moment, and is negative if the load doesn't fit.
pub data Prospect { lane_id: Text, spare: Int, pulls: Pulls, is_trapped: Bool = false }

pub fn Prospect.fits(self) -> Bool { @spare >= 0 }

// Sorts the best lanes first. A load can be trapped at no cost, if it leaves with another that's
// trapped, but a free way out is still better. After that comes the fullest lane, which keeps the
// empty ones for loads that will need a lane to themselves.
pub fn Prospect.rank(self) -> (Bool, Int, Bool, Int) {
  (not @fits(), @pulls.total(), @is_trapped, @spare)
}

pub spec fn has_room(load: Occupant, lengths: Lengths, others: [Occupant]) -> Bool {
  every moment: Moment {
    if load.placement.stay.includes(moment) {
      load.placement.trolleys
          + others.sum(it => it.placement.places_in(load.placement.lane_id, moment))
        <= lengths.at(moment)
    }
  }
}

// Whether it tells the truth about putting `load` among `others`.
pub spec fn Prospect.describes(self, load: Occupant, lengths: Lengths, others: [Occupant]) -> Bool {
  @lane_id == load.placement.lane_id
    and (@spare >= 0) == has_room(load, lengths, others)
    and @pulls.own + @pulls.others == added_pulls(load, others)
    and @is_trapped == any other in others { blocks(other, load) }
}

pub proof fn true_of_the_whole_store(
  load: Occupant,
  lengths: Lengths,
  neighbors: [Occupant],
  others: [Occupant],
) {
  require is_permutation(neighbors, load.neighbors_among(others))
  claim every found: Prospect {
    found.describes(load, lengths, neighbors) == found.describes(load, lengths, others)
  }

  pull_count.only_neighbors_matter(load, neighbors, others)

  prove has_room(load, lengths, neighbors) == has_room(load, lengths, others)
}

// `others` are the loads that are planned, without this one.
pub fn prospect(load: Occupant, lengths: Lengths, others: [Occupant]) -> Prospect {
  claim result.describes(load, lengths, others)
  claim result.fits() == every moment: Moment {
    if load.placement.stay.includes(moment) {
      load.placement.trolleys
        <= free_at(load.placement.lane_id, lengths, others.map(it => it.placement), moment)
    }
  }

  placements = others.map(it => it.placement)
  Prospect {
    lane_id: load.placement.lane_id,
    spare: room_during(load.placement.lane_id, lengths, placements, load.placement.stay).free
      - load.placement.trolleys,
    pulls: pulls_caused_by(load, others),
    is_trapped: others.any(other => blocks(other, load)),
  }
}

// The lane with room that means the fewest trolleys to pull aside.
pub fn best(prospects: [Prospect]) -> Prospect? {
  claim (result is none) == prospects.all(it => not it.fits())
  claim if result is some(chosen) {
    prospects.has(chosen)
      and chosen.fits()
      and prospects.all(it => not it.fits() or chosen.pulls.total() <= it.pulls.total())
  }

  prospects.filter(it => it.fits()).min_by(it => it.rank())
}

// The best lane, but only if moving there would spare someone some work.
pub fn better_than(current: Pulls, prospects: [Prospect]) -> Prospect? {
  claim (result is none)
    == prospects.all(it => not it.fits() or it.pulls.total() >= current.total())
  claim if result is some(chosen) {
    result == best(prospects) and chosen.pulls.total() < current.total()
  }

  chosen = try best(prospects)
  if chosen.pulls.total() < current.total() { chosen } else { none }
}
