import ../share/blocking { pulls_by_rolling }
import ../share/lengths { Lengths }
import ../share/occupant { standing }
import ./arrangement { all_fit, in_lanes, small_puzzle }

// The count with the loads in these lanes, or none if a lane would overflow.
fn count_with(puzzle: Puzzle, take lane_of: List<Int>, changes: [(Int, Int)]) -> Int? {
  for (load, lane) in changes { lane_of[load] = lane }
  loads = in_lanes(puzzle, lane_of)
  if all_fit(puzzle, loads) { pulls_by_rolling(puzzle.fixed + loads) } else { none }
}

// With all of its rounds, exploring would leave little to settle on so small a puzzle.
test "the lanes fit, no move or swap betters them, and no move is idle" (seed: u32) {
  puzzle = small_puzzle(seed)
  found = better_lanes(puzzle, rounds: each(0, 5, 200))
  count = count_with(puzzle, found, []) else panic("a lane overflows")
  planned = pulls_by_rolling(puzzle.fixed + puzzle.movable)
  expect count < planned or in_lanes(puzzle, found) == puzzle.movable

  for load, here in found {
    for lane, (lane_id, _) in puzzle.lanes {
      moved = count_with(puzzle, found, [(load, lane)]) else continue
      is_left_out = lane != here and lane_id == puzzle.movable[load].placement.lane_id
      expect if is_left_out { moved > count } else { moved >= count }
    }

    for other, there in found[..load] {
      swapped = count_with(puzzle, found, [(load, there), (other, here)]) else continue
      expect swapped >= count
    }
  }
}

test "one load changes places with two, where no move or swap has room" {
  puzzle = Puzzle {
    lanes: [("a", Lengths { current: 5 }), ("b", Lengths { current: 4 })],
    movable: [standing("a", 4, 1, 9), standing("b", 2, 2, 4), standing("b", 2, 2, 4)],
    fixed: [standing("a", 1, 0, 5)],
  }

  expect better_lanes(puzzle, rounds: 0) == [0, 1, 1]
  expect better_lanes(puzzle, rounds_for(puzzle)) == [1, 0, 0]
}

test "an empty store has nothing to search" {
  puzzle = Puzzle { lanes: [], movable: [], fixed: [] }
  expect better_lanes(puzzle, each(rounds_for(puzzle), 5)).is_empty()
}
