// Looks for lanes for many loads at once, with as few trolleys to pull aside as it can find.
import random { Rng }
import ./arrangement { Arrangement, Puzzle }

// Returns each movable load's lane, by its position. No move of one load or swap of two lowers the
// count from there, and no load can go back to its old lane for free.
pub fn better_lanes(puzzle: Puzzle, rounds: Int) -> List<Int> {
  var arrangement = Arrangement(puzzle)
  if arrangement.pulls > 0 {
    explore(edit arrangement, rounds)
    settle(edit arrangement)
  }

  arrangement.lane_of
}

// Lower is better. Each move is news to some planner, so of two equal counts the fewer moves win.
fn score(arrangement: Arrangement) -> (Int, Int) { (arrangement.pulls, arrangement.moves) }

// ## Exploring

const rounds_for_each_load = 500
const most_work = 25_000_000

// The search stops by a count and not by a clock, so that the same plan gets the same proposal. A
// round's work grows with the loads and the lanes, so a very large day gets fewer rounds.
pub fn rounds_for(puzzle: Puzzle) -> Int {
  loads = puzzle.movable.size
  if loads == 0 { return 0 }
  min(rounds_for_each_load * loads, most_work / (loads + puzzle.lanes.size))
}

// These are in trolleys to pull aside.
const cost_of_a_move = 0.1
const first_tolerance = 4.0
const last_tolerance = 0.02

const most_lifted = 10

fn cost(pulls: Int, moves: Int) -> F64 { F64(pulls) + cost_of_a_move * F64(moves) }

// Each round lifts a few loads that compete for the same places, and puts them back one by one.
// That gets past full lanes, where no single move can. As in annealing, a round that makes things
// worse may be kept, by a tolerance that shrinks.
fn explore(edit best: Arrangement, rounds: Int) {
  var current = copy best, rng = random.new(1)
  for round in 0..rounds {
    progress = F64(round) / F64(rounds)
    tolerance = first_tolerance * (last_tolerance / first_tolerance).pow(progress)
    limit = cost(current.pulls, current.moves) - tolerance * (1.0 - rng.float()).ln()
    rearrange(edit current, rivals(current, edit rng), limit, tolerance, edit rng)
    if score(current) < score(best) { best = copy current }
  }
}

// A few of the loads that are in two lanes during some load's stay, in any order.
fn rivals(arrangement: Arrangement, edit rng: Rng) -> List<Int> {
  load = rng.below(arrangement.lane_of.size)
  (here, there) = (arrangement.lane_of[load], rng.below(arrangement.lane_count()))
  var loads = arrangement.neighbors(load, here)
  if there != here { loads += arrangement.neighbors(load, there) }
  rng.shuffle(edit loads)
  loads.truncate(rng.between(2, most_lifted))
  loads
}

// Gives these loads new lanes, unless one finds no room or the cost would pass `limit`.
fn rearrange(edit arrangement: Arrangement, loads: [Int], limit: F64, noise: F64, edit rng: Rng) {
  were_in = loads.map(load => arrangement.lane_of[load])
  for load in loads { arrangement.lift(load) }
  for done, load in loads {
    allowance = limit - cost(arrangement.pulls, arrangement.moves)
    lane = cheap_lane(arrangement, load, allowance, noise, edit rng) else {
      for placed in loads[..done] { arrangement.lift(placed) }
      for i, lifted in loads { arrangement.put(lifted, were_in[i]) }
      return
    }

    arrangement.put(load, lane)
  }
}

// The lane with room that costs least, give or take `noise`, if one is within the allowance.
fn cheap_lane(
  arrangement: Arrangement,
  load: Int,
  allowance: F64,
  noise: F64,
  edit rng: Rng,
) -> Int? {
  var chosen: Int? = none, least = allowance + noise
  for lane in 0..arrangement.lane_count() {
    added =
      cost(arrangement.pulls_in(load, lane), if lane == arrangement.home_of(load) { 0 } else { 1 })
    if added > allowance { continue }
    blurred = added + noise * rng.float()
    if blurred <= least and arrangement.has_room(load, lane) { (chosen, least) = (lane, blurred) }
  }

  chosen
}

// ## Settling

// Makes each move of one load and each swap of two that lowers the score, until none is left.
fn settle(edit arrangement: Arrangement) {
  loop {
    before = score(arrangement)
    for load in 0..arrangement.lane_of.size {
      for lane in 0..arrangement.lane_count() { keep_if_better(edit arrangement, [(load, lane)]) }
      for other in 0..load {
        (here, there) = (arrangement.lane_of[load], arrangement.lane_of[other])

        // If they're never in together, a swap only helps if one of its halves does.
        if here == there or not arrangement.are_in_together(load, other) { continue }
        present = arrangement.pulls_in(load, here) + arrangement.pulls_in(other, there)
        swapped = arrangement.pulls_in(load, there, replacing: other)
          + arrangement.pulls_in(other, here, replacing: load)
        if swapped <= present {
          keep_if_better(edit arrangement, [(load, there), (other, here)])
        }
      }
    }

    if score(arrangement) == before { return }
  }
}

// Each move is a load and its new lane.
fn keep_if_better(edit arrangement: Arrangement, moves: [(Int, Int)]) {
  before = score(arrangement)
  were_in = moves.map(((load, _)) => (load, arrangement.lane_of[load]))
  if not move_all(edit arrangement, moves) or score(arrangement) >= before {
    _ = move_all(edit arrangement, were_in)
  }
}

// Returns whether they all fit.
fn move_all(edit arrangement: Arrangement, moves: [(Int, Int)]) -> Bool {
  for (load, _) in moves { arrangement.lift(load) }
  var all_fit = true
  for (load, lane) in moves {
    all_fit = all_fit and arrangement.has_room(load, lane)
    arrangement.put(load, lane)
  }

  all_fit
}
