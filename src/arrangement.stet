// A choice of lanes for the loads that may move, made for a search to try millions of changes on.
// The loads that stay are weighed once, at the start, so a change only looks at those that may
// move. Loads and lanes go by their positions in the Puzzle.
import ../share/blocking { Pulls, depth_order, pulls_caused_by }
import ../share/lengths { Lengths }
import ../share/occupant { Occupant }
import ../share/placement { Placement, Stay }
import ../share/room { room_during }

// `fixed` has to include every other load that's in the store with a movable one.
pub data Puzzle { lanes: List<(Text, Lengths)>, movable: List<Occupant>, fixed: List<Occupant> }

// What one movable load would meet in one lane.
data Spot {
  load: Int,
  trolleys: Int,
  stay: Stay,
  turn: Int,  // It's higher for a load that enters later.
  with_fixed: Pulls,

  // Loads whose turn is after this are pulled aside anyway, for a fixed load that leaves with it.
  pulled_anyway_after: Int,
}

// The movable loads' arrivals and departures cut time into periods. A load is there for `from..to`.
data Movable { home: Int, trolleys: Int, from: Int, to: Int, spots: List<Spot> }

// `loads` are in the order in which they leave, and `free` has the fewest places in each period.
data Lane { loads: List<Spot> = [], free: List<Int> }

pub type Arrangement {
  movable: List<Movable>,
  lanes: List<Lane>,
  pub readonly lane_of: List<Int>,
  pub readonly pulls: Int = 0,  // What the movable loads add to the store's count.
  pub readonly moves: Int = 0,  // How many of them aren't in the lane that they started in.
}

// Each load starts in the lane that it's planned for.
pub fn Arrangement.new(puzzle: Puzzle) -> Arrangement {
  times = puzzle.movable.flat_map(it => [it.placement.stay.arrives, it.placement.stay.leaves])
  cuts = Set.of(times).into_list().sorted()
  fixed = puzzle.lanes.map(((id, _)) => puzzle.fixed.filter(it => it.placement.lane_id == id))
  var lanes = List<Lane>()
  for lane, (id, lengths) in puzzle.lanes {
    placements = fixed[lane].map(it => it.placement)
    var free = List<Int>()
    for i in 1..cuts.size {
      free.push(
        room_during(id, lengths, placements, Stay { arrives: cuts[i - 1], leaves: cuts[i] }).free
      )
    }

    lanes.push(Lane { free })
  }

  // A load has one place in this order for its own lane, and one for all the others.
  everyone = puzzle.fixed + puzzle.movable + puzzle.movable.map(it => it.afresh())
  entries = everyone.sorted_by(it => depth_order(it))
  var movable = List<Movable>()
  for load, planned in puzzle.movable {
    Placement { lane_id, trolleys, stay } = planned.placement
    movable.push(Movable {
      home: puzzle.lanes.find_where(it => it.0 == lane_id) else panic("its lane exists"),
      trolleys,
      from: cuts.partition_point(it => it < stay.arrives),
      to: cuts.partition_point(it => it < stay.leaves),
      spots: List.filled_by(lanes.size, lane => {
        spot_among(fixed[lane], entries, load, planned.in_lane(puzzle.lanes[lane].0))
      }),
    })
  }

  var arrangement = Arrangement { lane_of: movable.map(it => it.home), movable, lanes }
  for load in 0..puzzle.movable.size { arrangement.put(load, arrangement.home_of(load)) }
  arrangement
}

fn spot_among(fixed: [Occupant], entries: [Occupant], load: Int, occupant: Occupant) -> Spot {
  Placement { trolleys, stay, .. } = occupant.placement
  leaving_too = fixed.filter(it => it.placement.stay.leaves == stay.leaves)
  Spot {
    load,
    trolleys,
    stay,
    turn: turn_of(occupant, entries),
    with_fixed: pulls_caused_by(occupant, fixed),
    pulled_anyway_after: leaving_too.map(it => turn_of(it, entries)).min() else entries.size,
  }
}

fn turn_of(occupant: Occupant, entries: [Occupant]) -> Int {
  entries.partition_point(it => depth_order(it) < depth_order(occupant))
}

pub fn Arrangement.lane_count(self) -> Int { @lanes.size }

pub fn Arrangement.home_of(self, load: Int) -> Int { @movable[load].home }

pub fn Arrangement.are_in_together(self, load: Int, other: Int) -> Bool {
  @movable[load].from < @movable[other].to and @movable[other].from < @movable[load].to
}

// The movable loads that are in a lane during this one's stay.
pub fn Arrangement.neighbors(self, load: Int, lane: Int) -> List<Int> {
  @lanes[lane].loads.map(it => it.load).filter(other => @are_in_together(load, other))
}

// Takes a load out of its lane. It's then in none, until it's `put` in one.
pub fn Arrangement.lift(edit self, load: Int) {
  lane = @lane_of[load]
  @lanes[lane].loads.retain(it => it.load != load)
  @tally(load, lane, sign: -1)
}

// The load has to have been lifted.
pub fn Arrangement.put(edit self, load: Int, lane: Int) {
  @tally(load, lane, sign: 1)
  spot = @movable[load].spots[lane]
  edit loads = @lanes[lane].loads
  loads.insert(loads.partition_point(it => it.stay.leaves < spot.stay.leaves), spot)
  @lane_of[load] = lane
}

fn Arrangement.tally(edit self, load: Int, lane: Int, sign: Int) {
  Movable { home, trolleys, from, to, .. } = @movable[load]
  @pulls += sign * @pulls_in(load, lane)
  if lane != home { @moves += sign }
  for edit free in @lanes[lane].free[from..to] { free -= sign * trolleys }
}

// The load has to have been lifted.
pub fn Arrangement.has_room(self, load: Int, lane: Int) -> Bool {
  Movable { trolleys, from, to, .. } = @movable[load]
  @lanes[lane].free[from..to].all(free => free >= trolleys)
}

// What a load adds to the count in that lane, or would if it took `replacing`'s place there. This
// is `pulls_caused_by`, in one pass.
pub fn Arrangement.pulls_in(self, load: Int, lane: Int, replacing: Int? = none) -> Int {
  Spot { trolleys, stay, turn, with_fixed, pulled_anyway_after, .. } = @movable[load].spots[lane]
  var pulls = with_fixed.own, fixed_in_the_way = with_fixed.others
  var last_pulled = stay.arrives, deepest_leaver = pulled_anyway_after
  for other in @lanes[lane].loads {
    if other.load == load or other.load == replacing { continue }
    Stay { arrives, leaves } = other.stay
    if leaves < stay.leaves {
      if last_pulled < leaves and other.turn < turn <= other.pulled_anyway_after {
        pulls += trolleys
        last_pulled = leaves
      }
    } else if leaves == stay.leaves {
      deepest_leaver = min(deepest_leaver, other.turn)
      fixed_in_the_way = min(fixed_in_the_way, max(with_fixed.others - other.with_fixed.others, 0))
    } else if arrives < stay.leaves and turn < other.turn <= deepest_leaver {
      pulls += other.trolleys
    }
  }

  pulls + fixed_in_the_way
}
