// Who is in whose way. A lane has one entrance, so the last trolley in stands in front of the rest.
import ./occupant { Occupant }
import ./pull_count { added_pulls, own_pulls, pull_times }

// Whether the trolleys of `front` have to be pulled aside for those of `back` to leave.
pub fn blocks(front: Occupant, back: Occupant) -> Bool {
  // It enters the same lane later, and is still there when the other leaves.
  claim result
    == (front.placement.lane_id == back.placement.lane_id
      and enters_later(front, back)
      and back.placement.stay.includes(front.placement.stay.arrives)
      and front.placement.stay.includes(back.placement.stay.leaves))

  front.placement.lane_id == back.placement.lane_id
    and front.placement.stay.arrives < back.placement.stay.leaves < front.placement.stay.leaves
    and depth_order(back) < depth_order(front)
}

spec fn enters_later(front: Occupant, back: Occupant) -> Bool {
  (front_stay, back_stay) = (front.placement.stay, back.placement.stay)
  if front_stay.arrives != back_stay.arrives { return front_stay.arrives > back_stay.arrives }
  front_due = front.departure_at_entry else front_stay.leaves
  back_due = back.departure_at_entry else back_stay.leaves
  if front_due == back_due { front.id > back.id } else { front_due < back_due }
}

// Whether `front` has to be pulled aside when these loads leave together.
pub fn blocks_any(front: Occupant, leaving: [Occupant]) -> Bool {
  leaving.any(back => blocks(front, back))
}

// Sorts a lane's loads as they enter it, from the back wall to the entrance. Of those that arrive
// together, the one that's then due to leave last goes in first, or else the first to be entered.
pub fn depth_order(load: Occupant) -> (Moment, Int, Text) {
  stay = load.placement.stay
  (stay.arrives, -(load.departure_at_entry else stay.leaves).micros(), load.id)
}

// No load is held up unannounced, and none is blamed for nothing. Of two loads that share a lane,
// one blocks the other exactly if it's drawn nearer the entrance and stays longer.
pub proof fn drawing_agrees(front: Occupant, back: Occupant) {
  require front.placement.lane_id == back.placement.lane_id
    and front.placement.stay.overlaps(back.placement.stay)
  claim blocks(front, back)
    == (depth_order(back) < depth_order(front)
      and back.placement.stay.leaves < front.placement.stay.leaves)
}

// Loads that arrive together are in nobody's way for as long as their trucks keep their times.
pub proof fn a_kept_plan_blocks_nobody(front: Occupant, back: Occupant) {
  require front.placement.stay.arrives == back.placement.stay.arrives
  require every load in [front, back] {
    load.departure_at_entry is none or load.departure_at_entry == load.placement.stay.leaves
  }

  claim not blocks(front, back)
}

// Whatever their times, two loads can't slip past each other. If the one that leaves first isn't
// counted as held up, then it's the one nearer the entrance.
pub proof fn no_load_slips_past(first_out: Occupant, other: Occupant) {
  require first_out.id != other.id
    and first_out.placement.is_in(other.placement.lane_id, other.placement.stay)
  require first_out.placement.stay.leaves < other.placement.stay.leaves
  claim blocks(other, first_out) or depth_order(other) < depth_order(first_out)
}

pub proof fn only_neighbors_block(load: Occupant, neighbors: [Occupant], others: [Occupant]) {
  require is_permutation(neighbors, load.neighbors_among(others))
  claim neighbors.filter(it => blocks(it, load)).sum(it => it.placement.trolleys)
    == others.filter(it => blocks(it, load)).sum(it => it.placement.trolleys)
  claim neighbors.count(it => blocks(load, it)) == others.count(it => blocks(load, it))
}

// The trolleys that have to be pulled aside because of one load.
pub data Pulls {
  own: Int,     // The load's own, for others to leave.
  others: Int,  // Other loads', for it to leave.
}

pub fn Pulls.total(self) -> Int { @own + @others }

// How many more trolleys are pulled aside with `load` in the store than with only `others`. Loads
// that leave together get out in one go, so a trolley in front of several of them counts once.
pub fn pulls_caused_by(load: Occupant, others: [Occupant]) -> Pulls {
  claim result.total() == added_pulls(load, others)
  claim result.own == own_pulls(load, others)
  claim if others.all(other => not blocks(load, other) and not blocks(other, load)) {
    result.total() == 0
  }

  held_up =
    Set.of(others.filter(other => blocks(load, other)).map(other => other.placement.stay.leaves))
  leaving_too = others.filter(other => other.placement.stay.leaves == load.placement.stay.leaves)
  in_the_way = others.filter(other => blocks(other, load) and not blocks_any(other, leaving_too))
  proof pull_count.same_moments(held_up.items().map(it => it.key), pull_times(load, others))
  prove in_the_way.sum(other => other.placement.trolleys)
    == pull_count.pulls_to_get_out(load, others)
  Pulls {
    own: load.placement.trolleys * held_up.size,
    others: in_the_way.sum(other => other.placement.trolleys),
  }
}
