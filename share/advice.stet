// Which lane is best for a load.
import ./blocking { Pulls, pulls_caused_by }
import ./lengths { Lengths }
import ./placement { Placement }
import ./room { free_at, room_during }

// What putting a load in one lane would mean. `spare` is the places that would be left at the
// tightest moment, and is negative if the load doesn't fit.
pub data Prospect { lane_id: Text, spare: Int, pulls: Pulls }

pub fn Prospect.fits(self) -> Bool { @spare >= 0 }

// Sorts the best lanes first. Of equals that's the fullest, which keeps the empty lanes for loads
// that will need one to themselves.
pub fn Prospect.rank(self) -> (Bool, Int, Int) { (not @fits(), @pulls.total(), @spare) }

// `others` are the loads that are planned, without this one.
pub fn prospect(load: Placement, lengths: Lengths, others: [Placement]) -> Prospect {
  claim result.lane_id == load.lane_id
  claim result.fits() == every moment: Moment {
    if load.stay.includes(moment) {
      load.trolleys <= free_at(load.lane_id, lengths, others, moment)
    }
  }

  Prospect {
    lane_id: load.lane_id,
    spare: room_during(load.lane_id, lengths, others, load.stay).free - load.trolleys,
    pulls: pulls_caused_by(load, others),
  }
}

// The lane with room that means the fewest trolleys to pull aside.
pub fn best(prospects: [Prospect]) -> Prospect? {
  claim (result is none) == prospects.all(it => not it.fits())
  claim if result is some(chosen) {
    prospects.has(chosen)
      and chosen.fits()
      and prospects.all(it => not it.fits() or chosen.pulls.total() <= it.pulls.total())
  }

  prospects.filter(it => it.fits()).min_by(it => it.rank())
}

// The best lane, but only if moving there would spare someone some work.
pub fn better_than(current: Pulls, prospects: [Prospect]) -> Prospect? {
  claim (result is none)
    == prospects.all(it => not it.fits() or it.pulls.total() >= current.total())
  claim if result is some(chosen) { chosen.fits() and chosen.pulls.total() < current.total() }

  chosen = try best(prospects)
  if chosen.pulls.total() < current.total() { chosen } else { none }
}
