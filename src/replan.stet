// Replanning a whole day, which is for floor managers.
import time { Date }
import server/backend { Now, Staff, Tx, User }
import ../share/blocking { depth_order }
import ../share/departures { departures }
import ../share/placement { Placement, Stay, span_of }
import ../share/pull_count { pulls_during, total_pulls }
import ../share/store_time { whole_day }
import ./account
import ./arrangement { Puzzle }
import ./lane_search { better_lanes, rounds_for }
import ./state { Load, Move, State, occupant_of }

pub data NamedLoad { key id: Text, customer: Text, planner: Text, placement: Placement, lane: Text }

pub data ProposedMove { load: NamedLoad, new_lane_id: Text, new_lane: Text }

// How far the whole store's count of trolleys to pull aside falls.
pub type Saving = Int where it >= 1

// The moves are in order of arrival. `day_before` and `day_after` are the day's own count.
pub data BetterPlan { moves: List<ProposedMove>, saving: Saving, day_before: Int, day_after: Int }

// It has the loads that were marked to be kept, so that their marks can be taken off again.
pub data Proposal { better: BetterPlan?, kept: List<NamedLoad> }

// Whether it names a saved load and two saved lanes truly.
spec fn ProposedMove.is_true(self, db: State) -> Bool {
  db.load_row(@load.id) is some(load)
    and @load.customer == load.customer
    and @load.planner == (db.names.row(load.planner_id) else "")
    and @load.placement == load.placement
    and db.lane_row(load.placement.lane_id)?.name == @load.lane
    and db.lane_row(@new_lane_id)?.name == @new_lane
}

// Whether `after` is the store once its moves are made, and no others.
spec fn BetterPlan.leads_to(self, before: State, after: State) -> Bool {
  are_made = every move in @moves {
    after.load_row(move.load.id)?.placement
      == Placement { ..move.load.placement, lane_id: move.new_lane_id }
  }

  are_made and every id: Text {
    after.load_row(id) == before.load_row(id) or any move in @moves { move.load.id == id }
  }
}

spec fn BetterPlan.has_true_figures(self, before: State, after: State, hours: Stay) -> Bool {
  @leads_to(before, after)
    and @saving == total_pulls(before.occupants()) - total_pulls(after.occupants())
    and @day_before == pulls_during(before.occupants(), hours)
    and @day_after == pulls_during(after.occupants(), hours)
}

export query propose(
  staff: Staff,
  db: State,
  now: Now,
  day: Date,
  kept_ids: List<Text>,
) -> Proposal {
  claim if succeeds and result.better is some(plan) and whole_day(day) returns span {
    any after: State { plan.has_true_figures(db, after, span) }
  }

  claim if succeeds and result.better is some(plan) and whole_day(day) returns span {
    every move in plan.moves {
      move.is_true(db)
        and db.load_row(move.load.id)?.is_locked == false
        and not kept_ids.has(move.load.id)
        and span.includes(move.load.placement.stay.arrives)
        and move.load.placement.stay.arrives >= now.round_down(1m) + 30m
    }
  }

  (user, hours) = (User.of_staff(staff), whole_day(day))
  rows = db.loads_during(user, hours).sorted_by(row => depth_order(occupant_of(row)))
  movable = rows.filter(row => may_move(row.1, hours, now) and not kept_ids.has(row.0))
  prove every row in movable { db.load_row(row.0) == row.1 and may_move(row.1, hours, now) }
  Proposal {
    better: try_out(db, user, now, hours, find_moves(db, user, movable)),
    kept: rows.filter(row => kept_ids.has(row.0)).map(row => named(db, row.0, row.1)),
  }
}

// Makes all of the moves, or none. The plan may have changed since they were shown.
export mutation apply(
  _staff: Staff,
  edit db: State,
  edit tx: Tx,
  moves: List<Move>,
  shown_saving: Saving,
) {
  claim if succeeds {
    db.differs_only_by(old db, moves)
      and every move in moves { move.is_made(old db, db, tx.user_id, tx.now) }
  }

  claim if succeeds {
    total_pulls(db.occupants()) <= total_pulls((old db).occupants()) - shown_saving
  }

  // Whatever list is sent, trolleys that are standing in the store or locked stay where they are.
  claim if succeeds {
    every id: Text {
      if (old db).load_row(id) is some(load)
          and (load.is_locked or load.placement.stay.arrives <= tx.now) {
        db.load_row(id) == load
      }
    }
  }

  if db.make_moves(moves, tx.user_id, tx.now) < shown_saving { fail state.plan_has_changed() }
}

// This limits only the proposal. Its moves can be applied until one of the loads rolls in.
const least_notice = 30m

fn may_move(load: Load, hours: Stay, now: Moment) -> Bool {
  arrives = load.placement.stay.arrives
  not load.is_locked and hours.includes(arrives) and arrives >= now.round_down(1m) + least_notice
}

fn find_moves(db: State, user: User, movable: [(Text, Load)]) -> List<Move> {
  claim every move in result {
    any row in movable { row.0 == move.id }
  }

  // This covers their whole stays, since a load can be trapped by one that only comes tomorrow.
  whole_stays = span_of(movable.map(row => row.1.placement.stay)) else return []
  ids = Set.of(movable.map(row => row.0))
  puzzle = Puzzle {
    lanes: db.all_lanes(user).map(((id, lane)) => (id, lane.lengths)),
    movable: movable.map(occupant_of),
    fixed: db.loads_during(user, whole_stays).filter(row => not ids.has(row.0)).map(occupant_of),
  }

  lane_of = better_lanes(puzzle, rounds_for(puzzle))
  var moves = List<Move>()
  for i, (id, load) in movable {
    lane_id = puzzle.lanes[lane_of[i]].0
    if lane_id != load.placement.lane_id { moves.push(Move { id, was: load.placement, lane_id }) }
  }

  moves
}

// The figures come from making the moves on a copy, as `apply` would, and not from the search.
fn try_out(db: State, user: User, now: Moment, hours: Stay, moves: [Move]) -> BetterPlan? {
  claim if succeeds and result is some(plan) {
    any after: State { plan.has_true_figures(db, after, hours) }
  }

  claim if succeeds and result is some(plan) {
    every listed in plan.moves {
      listed.is_true(db) and any move in moves { move.id == listed.load.id }
    }
  }

  if moves.is_empty() { return none }
  var trial = copy db

  // allow(lost-edit): looking at a proposal changes nothing.
  saving = trial.make_moves(moves, user.id, now)
  plan = BetterPlan {
    moves: moves.map(move => ProposedMove {
      load: named(db, move.id, db.find_load(user, move.id)),
      new_lane_id: move.lane_id,
      new_lane: trial.lane_name_of(trial.find_load(user, move.id)),
    }),
    saving: Saving.of(saving) else panic("the search only moves loads for a gain"),
    day_before: count_during(db, user, hours),
    day_after: count_during(trial, user, hours),
  }

  prove plan.has_true_figures(db, trial, hours)
  plan
}

fn count_during(db: State, user: User, hours: Stay) -> Int {
  claim result == pulls_during(db.occupants(), hours)

  rows = db.loads_during(user, hours)
  present = rows.map(occupant_of)
  proof state.same_occupants(db, rows, hours)
  proof pull_count.only_those_present_matter(present, db.occupants(), hours)
  departures(present, it => it, hours).sum(it => it.pulls)
}

fn named(db: State, id: Text, load: Load) -> NamedLoad {
  NamedLoad {
    id,
    customer: load.customer,
    planner: account.name_of(db, load.planner_id),
    placement: load.placement,
    lane: db.lane_name_of(load),
  }
}
