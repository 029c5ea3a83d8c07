import random
import ../share/blocking { pulls_by_rolling }
import ../share/placement { hour, last_hour, placed }

// Counts each lane's trolleys at each hour.
pub fn all_fit(puzzle: Puzzle, movable: [Occupant]) -> Bool {
  loads = (puzzle.fixed + movable).map(it => it.placement)
  puzzle.lanes.all(((id, lengths)) => {
    List.filled_by(last_hour, hour)
      .all(now => loads.sum(it => it.places_in(id, now)) <= lengths.at(now))
  })
}

// A few crowded lanes, whose lengths change during the day. Times are whole hours, so ties are
// common.
pub fn small_puzzle(seed: u32) -> Puzzle {
  var rng = random.new(seed), puzzle = Puzzle { lanes: [], movable: [], fixed: [] }
  for id in ["a", "b", "c", "d"][..rng.between(1, 4)] {
    var lengths = Lengths { current: rng.between(4, 14) }
    lengths.change(rng.between(0, 14), since: hour(rng.between(4, 14)))
    puzzle.lanes.push((id, lengths))
  }

  for number in 0..rng.below(40) {
    (lane_id, arrives) = (puzzle.lanes[rng.below(puzzle.lanes.size)].0, rng.below(7))
    placement = placed(lane_id, rng.between(1, 4), arrives, arrives + rng.between(1, 5))
    was_due = if rng.chance(0.3) { some(hour(arrives + rng.between(1, 5))) } else { none }
    load = Occupant { id: number.zero_pad(2), placement, departure_at_entry: was_due }
    if not all_fit(puzzle, puzzle.movable + [load]) { continue }
    if rng.chance(0.3) { puzzle.fixed.push(load) } else { puzzle.movable.push(load) }
  }

  puzzle
}

// The movable loads, each in the lane that has that position.
pub fn in_lanes(puzzle: Puzzle, lane_of: [Int]) -> List<Occupant> {
  List.filled_by(lane_of.size, i => puzzle.movable[i].in_lane(puzzle.lanes[lane_of[i]].0))
}

test "after any moves, its figures are what rolling the trolleys gives" (seed: u32) {
  puzzle = small_puzzle(seed)
  var rng = random.new(seed), arrangement = Arrangement(puzzle)
  for _ in 0..puzzle.movable.size * 3 {
    (load, lane) = (rng.below(puzzle.movable.size), rng.below(puzzle.lanes.size))
    var wanted = copy arrangement.lane_of
    wanted[load] = lane
    arrangement.lift(load)
    has_room = arrangement.has_room(load, lane)
    expect has_room == all_fit(puzzle, in_lanes(puzzle, wanted))

    arrangement.put(load, if has_room { lane } else { arrangement.lane_of[load] })
    loads = in_lanes(puzzle, arrangement.lane_of)
    expect arrangement.pulls
      == pulls_by_rolling(puzzle.fixed + loads) - pulls_by_rolling(puzzle.fixed)
    expect arrangement.moves
      == List.filled_by(loads.size, i => loads[i] != puzzle.movable[i]).count(it => it)
  }
}
