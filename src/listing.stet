// Loads as the screens list them, with whose they are, who is in their way and a better lane.
import time { Date }
import server/backend { Now, User }
import ../share/blocking { blocks }
import ../share/lengths { Lengths }
import ../share/paging { days_at_a_time }
import ../share/placement { Placement, Stay, span_of }
import ../share/store_time { day_of, whole_day }
import ./account
import ./loads { ShownLoad, shown }
import ./plan { Offer, Plan, offers_every_lane }
import ./state { Caller, ChangeKind, Lane, Load, State }
import ./suggestions { Suggestion, is_best_advice, suggestion_for }

pub data ShownReplan { from_lane: Text, manager: Text }

pub data ListedLoad {
  load: ShownLoad,
  departure_at_entry: Moment?,  // With its arrival, this gives its place in the lane's order.
  note: Text,
  lane: Text,
  planner: Text,
  color: Int,  // The same for all of one planner's loads.
  is_mine: Bool,
  may_change: Bool,
  trapped_behind: Int,  // The trolleys in its way when it leaves.
  traps: Int,           // The loads that it's in the way of.
  suggestion: Suggestion?,
  replanned: ShownReplan?,
}

// Whether it shows that row, with what's true of it among all the saved loads.
spec fn ListedLoad.describes(self, row: (Text, Load), db: State, now: Moment) -> Bool {
  opaque

  (id, load) = row
  @load == ShownLoad {
    id,
    customer: load.customer,
    placement: load.placement,
    is_locked: load.is_locked,
  }
    and @departure_at_entry == load.departure_at_entry
    and @planner == (db.names.row(load.planner_id) else "")
    and db.lane_row(load.placement.lane_id) is some(lane)
    and @lane == lane.name
    and @trapped_behind == db.others_than(id)
      .filter(it => blocks(it, load.occupant(id)))
      .sum(it => it.placement.trolleys)
    and @traps == db.others_than(id).count(it => blocks(load.occupant(id), it))
    and is_best_advice(@suggestion, db, id, load, now)
    and @replanned?.from_lane == load.replanned?.from_lane
    and @replanned?.manager == load.replanned.map(it => db.names.row(it.manager_id) else "")
}

spec fn are_true(loads: [ListedLoad], db: State, now: Moment) -> Bool {
  every listed in loads {
    any row in db.load_rows() { listed.describes(row, db, now) }
  }
}

const color_count = 8  // site/style.css has this many, which then repeat.

// `from` is none if it leaves out no earlier load, and `until` is none if it leaves out no later
// one.
pub data Upcoming { now: Moment, from: Moment?, until: Moment?, loads: List<ListedLoad> }

spec fn is_upcoming(load: Load, now: Moment, from: Moment?, until: Moment?) -> Bool {
  stay = load.placement.stay
  not load.is_history(now)
    and (if from is some(start) { start <= stay.leaves })
    and (if until is some(end) { stay.arrives < end })
}

const most_at_once = 8000  // About a month of a busy store.

// The loads that can still be changed, by the time at which they leave. It begins with today unless
// a later day is given, and stops after a month if there are too many to send.
export query upcoming(user: User, db: State, now: Now, first_day: Date? = none) -> Upcoming {
  claim if succeeds { are_true(result.loads, db, now) }
  claim if succeeds {
    is_permutation(
      result.loads.map(it => it.load.placement),
      db.load_rows()
        .filter(row => is_upcoming(row.1, now, result.from, result.until))
        .map(row => row.1.placement),
    )
  }

  claim if succeeds and first_day is none { result.from is none }

  day = max(first_day else day_of(now), day_of(now))
  from = if day > day_of(now) { some(max(whole_day(day).arrives, now)) } else { none }
  start = from else (now - 24h)
  until = month_end(db, user, day, start)
  span = Stay { arrives: start, leaves: until else state.end_of_time }
  rows = db.loads_during(user, span)
  proof permutation_map(
    rows,
    db.load_rows().filter(row => is_upcoming(row.1, now, from, until)),
    row => row.1.placement,
  )
  Upcoming { now: now.round_down(1m), from, until, loads: describe(db, user, now, rows) }
}

// Where to stop a list that begins on that day, unless all that's booked from `start` on can be
// sent.
fn month_end(db: State, user: User, day: Date, start: Moment) -> Moment? {
  end = whole_day(try day.plus_days(days_at_a_time)).arrives
  is_too_much = db.count_loads_from(user, start) > most_at_once
  if is_too_much and db.count_loads_from(user, end) > 0 { end } else { none }
}

pub data DrawnLane { key id: Text, name: Text, lengths: Lengths }

pub data DayPlan { day: Date, now: Moment, lanes: List<DrawnLane>, loads: List<ListedLoad> }

// All that it takes to draw the store at any hour of a day, which is today unless one is given.
export query day(user: User, db: State, now: Now, date: Date?) -> DayPlan {
  claim if succeeds { are_true(result.loads, db, now) }

  // It has every load that's in the store that day, and each once.
  claim if succeeds and whole_day(result.day) returns span {
    is_permutation(
      result.loads.map(it => it.load.placement),
      db.load_rows().filter(row => row.1.placement.touches(span)).map(row => row.1.placement),
    )
  }

  chosen = date else day_of(now)
  hours = whole_day(chosen)
  rows = db.loads_during(user, hours)
  proof permutation_map(
    rows,
    db.load_rows().filter(row => row.1.placement.touches(hours)),
    row => row.1.placement,
  )
  DayPlan {
    day: chosen,
    now: now.round_down(1m),
    lanes: db.all_lanes(user).map(((id, lane)) => drawn(id, lane)),
    loads: describe(db, user, now, rows),
  }
}

pub data LoadPage {
  now: Moment,
  listed: ListedLoad,
  last_change: ChangeKind,
  changed_by: Text,
  changed_at: Moment,
  refusal: Text?,  // Why this user may not change it.
  may_lock: Bool,
  lane: DrawnLane,
  in_lane: List<ListedLoad>,  // It and the loads that it shares its lane with.
  offers: List<Offer>,
}

export query one(user: User, db: State, now: Now, id: Text) -> LoadPage {
  claim if succeeds {
    result.listed.load.id == id
      and are_true([result.listed], db, now)
      and are_true(result.in_lane, db, now)
  }

  claim if succeeds and db.load_row(id) is some(saved) {
    offers_every_lane(result.offers, db)
      and every offer in result.offers { offer.is_true(db, saved.occupant(id)) }
  }

  (load, caller) = (db.find_load(user, id), Caller.reading(user, now))
  Placement { lane_id, stay, .. } = load.placement
  plan = Plan.during(db, user, stay)
  rows = db.loads_during(user, stay).filter(((_, other)) => other.placement.lane_id == lane_id)
  in_lane = describe(db, user, now, rows)
  LoadPage {
    now: now.round_down(1m),
    listed: in_lane.first_where(it => it.load.id == id)
      else panic("a load is there for its own stay"),
    last_change: load.last_change.kind,
    changed_by: account.name_of(db, load.last_change.user_id),
    changed_at: load.last_change.at,
    refusal: caller.refusal(:change, load).map(reason => Text(reason)),
    may_lock: caller.refusal(:lock, load) is none,
    lane: drawn(lane_id, plan.lanes[lane_id]),
    in_lane,
    offers: plan.offers(load.occupant(id)),
  }
}

fn drawn(id: Text, lane: Lane) -> DrawnLane {
  DrawnLane { id, name: lane.name, lengths: lane.lengths }
}

fn describe(db: State, user: User, now: Moment, rows: [(Text, Load)]) -> List<ListedLoad> {
  proved require every row in rows { db.load_rows().has(row) }
  claim are_true(result, db, now)
  claim identical(result.map(it => it.load.placement), rows.map(row => row.1.placement))

  // The plan covers their whole stays, since a load can be trapped by one that only comes tomorrow.
  whole_stays = span_of(rows.map(row => row.1.placement.stay)) else return []
  plan = Plan.during(db, user, whole_stays)
  (caller, everyone) = (Caller.reading(user, now), db.names.all().keys())
  var described = List<ListedLoad>()
  for row in rows {
    described.push(describe_one(db, plan, caller, everyone, now, row))
  }

  described
}

fn describe_one(
  db: State,
  plan: Plan,
  caller: Caller,
  everyone: [Text],
  now: Moment,
  row: (Text, Load),
) -> ListedLoad {
  proved require identical(plan.db, db) and plan.span.covers(row.1.placement.stay)
  claim result.describes(row, db, now) and result.load.placement == row.1.placement

  (id, load) = row
  occupant = load.occupant(id)
  neighbors = plan.neighbors(occupant).map(it => it.occupant)
  proof blocking.only_neighbors_block(occupant, neighbors, db.others_than(id))
  traps = neighbors.count(it => blocks(occupant, it))
  prove traps == db.others_than(id).count(it => blocks(load.occupant(id), it))
  ListedLoad {
    load: shown(id, load),
    departure_at_entry: load.departure_at_entry,
    note: load.note,
    lane: plan.lanes[load.placement.lane_id].name,
    planner: account.name_of(db, load.planner_id),
    color: (everyone.find(load.planner_id) else 0) % color_count,
    is_mine: caller.owns(load),
    may_change: caller.refusal(:change, load) is none,
    trapped_behind: neighbors.filter(it => blocks(it, occupant)).sum(it => it.placement.trolleys),
    traps,
    suggestion: suggestion_for(plan, id, load, now),
    replanned: load.replanned.map(it => ShownReplan {
      from_lane: it.from_lane,
      manager: account.name_of(db, it.manager_id),
    }),
  }
}
