// Loads as the screens list them, with whose they are, who is in their way and a better lane.
import time { Date }
import server/backend { Now, User }
import ../share/advice { Prospect }
import ../share/blocking { blocks, pulls_caused_by }
import ../share/lengths { Lengths }
import ../share/placement { Placement, Stay }
import ../share/store_time { day_of, whole_day }
import ./account
import ./loads { ShownLoad, shown }
import ./plan { Offer, Plan }
import ./state { Caller, ChangeKind, Lane, Load, State }

// `saves` is how many fewer trolleys are pulled aside after the move.
pub data Suggestion { lane: Text, prospect: Prospect, saves: Int }

pub data ListedLoad {
  load: ShownLoad,
  note: Text,
  lane: Text,
  planner: Text,
  color: Int,  // The same for all of one planner's loads.
  is_mine: Bool,
  may_change: Bool,
  trapped_behind: Int,  // The trolleys in its way when it leaves.
  traps: Int,           // The loads that it's in the way of.
  suggestion: Suggestion?,
}

const color_count = 8  // site/style.css has this many, which then repeat.

pub data Upcoming { now: Moment, loads: List<ListedLoad> }

// Every load that can still be changed, by the time at which it leaves.
export query upcoming(user: User, db: State, now: Now) -> Upcoming {
  rows = db.loads_during(user, Stay { arrives: now - 24h, leaves: state.end_of_time })
  Upcoming { now: now.round_down(1m), loads: describe(db, user, now, rows) }
}

pub data DrawnLane { key id: Text, name: Text, lengths: Lengths }

pub data DayPlan { day: Date, now: Moment, lanes: List<DrawnLane>, loads: List<ListedLoad> }

// All that it takes to draw the store at any hour of a day, which is today unless one is given.
export query day(user: User, db: State, now: Now, date: Date?) -> DayPlan {
  chosen = date else day_of(now)
  DayPlan {
    day: chosen,
    now: now.round_down(1m),
    lanes: db.all_lanes(user).map(((id, lane)) => drawn(id, lane)),
    loads: describe(db, user, now, db.loads_during(user, whole_day(chosen))),
  }
}

pub data LoadPage {
  now: Moment,
  listed: ListedLoad,
  last_change: ChangeKind,
  changed_by: Text,
  changed_at: Moment,
  refusal: Text?,  // Why this user may not change it.
  may_lock: Bool,
  lane: DrawnLane,
  in_lane: List<ListedLoad>,  // It and the loads that it shares its lane with.
  offers: List<Offer>,
}

export query one(user: User, db: State, now: Now, id: Text) -> LoadPage {
  (load, caller) = (db.find_load(user, id), Caller.reading(user, now))
  Placement { lane_id, trolleys, stay } = load.placement
  plan = Plan.during(db, user, stay)
  rows = db.loads_during(user, stay).filter(((_, other)) => other.placement.lane_id == lane_id)
  in_lane = describe(db, user, now, rows)
  LoadPage {
    now: now.round_down(1m),
    listed: in_lane.first_where(it => it.load.id == id)
      else panic("a load is there for its own stay"),
    last_change: load.last_change.kind,
    changed_by: account.name_of(db, load.last_change.user_id),
    changed_at: load.last_change.at,
    refusal: caller.refusal(:change, load).map(reason => Text(reason)),
    may_lock: caller.refusal(:lock, load) is none,
    lane: drawn(lane_id, plan.lanes[lane_id]),
    in_lane,
    offers: plan.offers(trolleys, stay, except: id),
  }
}

fn drawn(id: Text, lane: Lane) -> DrawnLane {
  DrawnLane { id, name: lane.name, lengths: lane.lengths }
}

fn describe(db: State, user: User, now: Moment, rows: [(Text, Load)]) -> List<ListedLoad> {
  // The plan covers their whole stays, since a load can be trapped by one that only comes tomorrow.
  stays = rows.map(((_, load)) => load.placement.stay)
  whole_stays = Stay {
    arrives: stays.map(it => it.arrives).min() else return [],
    leaves: stays.map(it => it.leaves).max() else return [],
  }

  plan = Plan.during(db, user, whole_stays)
  (caller, everyone) = (Caller.reading(user, now), db.names.all().keys())
  rows.map(((id, load)) => {
    neighbors = plan.neighbors(load.placement, except: id).map(it => it.load.placement)
    ListedLoad {
      load: shown(id, load),
      note: load.note,
      lane: plan.lanes[load.placement.lane_id].name,
      planner: account.name_of(db, load.planner_id),
      color: (everyone.find(load.planner_id) else 0) % color_count,
      is_mine: caller.owns(load),
      may_change: caller.refusal(:change, load) is none,
      trapped_behind: neighbors.filter(it => blocks(it, load.placement)).sum(it => it.trolleys),
      traps: neighbors.count(it => blocks(load.placement, it)),
      suggestion: suggestion_for(plan, id, load, now),
    }
  })
}

fn suggestion_for(plan: Plan, id: Str, load: Load, now: Moment) -> Suggestion? {
  proved require plan.span.covers(load.placement.stay)

  placement = load.placement
  if load.is_locked or placement.stay.has_begun(now) { return none }
  neighbors = plan.neighbors(placement, except: id).map(it => it.load.placement)
  here = pulls_caused_by(placement, neighbors)
  if here.total() == 0 { return none }

  offers = plan.offers(placement.trolleys, placement.stay, except: id)
  better = try advice.better_than(here, offers.map(it => it.prospect))
  Suggestion {
    lane: plan.lanes[better.lane_id].name,
    prospect: better,
    saves: here.total() - better.pulls.total(),
  }
}
