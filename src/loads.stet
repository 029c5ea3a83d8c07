// Entering, changing, moving, removing and locking loads.
import calls { Edit, Seen }
import server/backend { Now, Tx, User }
import ../share/lane_change { move_refusal }
import ../share/occupant { Occupant, unsaved_id }
import ../share/placement { Placement, Stay, Trolleys }
import ../share/store_time { WallTime, wall_time }
import ./plan { Offer, Plan, offers_every_lane }
import ./state { ChangeKind, CustomerName, LastChange, Load, Note, State }
import ./suggestions { would_save }

// What a planner types.
pub data LoadDetails {
  customer: CustomerName,
  trolleys: Trolleys,
  arrives: WallTime,
  leaves: WallTime,
  lane_id: Text,
  note: Note = "",
}

// A load as someone saw it when they decided to do something to it. Their screen may be out of
// date, so the page passes this back in place of an id, and it's refused if any of it has changed.
pub data ShownLoad { key id: Text, customer: Text, placement: Placement, is_locked: Bool }

pub fn shown(id: Text, load: Load) -> ShownLoad {
  ShownLoad { id, customer: load.customer, placement: load.placement, is_locked: load.is_locked }
}

export query details(user: User, db: State, id: Text) -> LoadDetails {
  details_of(db.find_load(user, id))
}

// The store's time, for the forms. A device's own clock may be wrong.
export query current_minute(now: Now) -> Moment { now.round_down(1m) }

// What each lane would mean for a load that's being typed in. `id` is "" if it's a new one.
export query offers(
  user: User,
  db: State,
  now: Now,
  id: Text,
  trolleys: Trolleys,
  stay: Stay,
) -> List<Offer> {
  claim if succeeds {
    offers_every_lane(result, db) and every offer in result {
      placement = Placement { lane_id: offer.prospect.lane_id, trolleys, stay }
      offer.is_true(db, as_typed(db.load_row(id), id, placement, now))
    }
  }

  (plan, saved) = (Plan.during(db, user, stay), db.load_if_saved(user, id))
  plan.lanes.keys().map(lane_id => {
    plan.offer(as_typed(saved, id, Placement { lane_id, trolleys, stay }, now))
  })
}

// The load as it would be if it were saved now with that placement.
fn as_typed(saved: Load?, id: Str, placement: Placement, now: Moment) -> Occupant {
  load = saved else return Occupant { id: unsaved_id, placement }
  load.with_placement(placement, now).occupant(id)
}

export mutation add(edit db: State, edit tx: Tx, typed: LoadDetails) -> Text {
  placement = placement_of(typed, tx.now)
  if placement.stay.leaves <= tx.now {
    fail calls.invalid("That time has already passed.", field: "leaves")
  }

  id = tx.new_id()
  load = Load {
    planner_id: tx.user_id,
    customer: typed.customer,
    note: typed.note,
    placement,
    last_change: stamp(tx, :entered),
  }

  db.add_load(id, load)
  id
}

export mutation update(
  edit db: State,
  edit tx: Tx,
  id: Text,
  change: Edit<LoadDetails>,
) -> LoadDetails {
  claim if succeeds and (old db).load_row(id) is some(was) and db.load_row(id) is some(load) {
    load.placement.lane_id == was.placement.lane_id or load.replanned is none
  }

  // It stands in its lane's order just where the form weighed it.
  claim if succeeds and db.load_row(id) is some(load) {
    load.occupant(id) == as_typed((old db).load_row(id), id, load.placement, tx.now)
  }

  saved = db.load_to(:change, tx, id)
  typed = change.over(details_of(saved))
  if typed == details_of(saved) { return typed }

  placement = placement_of(typed, tx.now, saved_arrival: saved.placement.stay.arrives)
  check_move(saved.placement, placement, tx.now, from_lane: db.lane_name_of(saved))
  load = Load {
    ..saved.with_placement(placement, tx.now),
    customer: typed.customer,
    note: typed.note,
    last_change: stamp(tx, :changed),
  }

  // Otherwise a slip in the date could never be put right.
  if load.is_history(tx.now) {
    fail calls.invalid("That's over a day ago.", field: "leaves")
  }

  db.put_load(id, load)
  details_of(load)
}

// They chose this lane by two figures: its own pulls, and how many fewer those are than in the
// load's present lane. Someone else may have changed either lane since.
export mutation move(
  user: User,
  edit db: State,
  edit tx: Tx,
  seen: Seen<ShownLoad>,
  lane_id: Text,
  shown_pulls: Int,
  shown_saving: Int = 0,
) {
  // A move never adds to the store's count, unless they were shown that it would add as much.
  claim if succeeds {
    (old db).load_row(seen.value.id) is some(load)
      and would_save(old db, seen.value.id, load, lane_id) >= min(shown_saving, 0)
  }

  // It changes that load's lane, and nothing else that anyone has entered.
  claim if succeeds and (old db).load_row(seen.value.id) is some(was) {
    db.load_row(seen.value.id) is some(load)
      and load == Load {
        ..was,
        placement: Placement { ..was.placement, lane_id },
        last_change: load.last_change,
        replanned: if lane_id == was.placement.lane_id { was.replanned } else { none },
        departure_at_entry: if lane_id == was.placement.lane_id {
          was.departure_at_entry
        } else {
          none
        },
      }
      and every other: Text {
        other == seen.value.id or db.load_row(other) == (old db).load_row(other)
      }
  }

  id = seen.value.id
  saved = db.load_to(:change, tx, id)
  seen.check_unchanged(shown(id, saved))
  placement = Placement { ..saved.placement, lane_id }
  from_lane = db.lane_name_of(saved)
  check_move(saved.placement, placement, tx.now, from_lane)

  plan = Plan.during(db, user, placement.stay)
  pulls = plan.pulls(saved.occupant(id).in_lane(lane_id)).total()
  added = pulls - plan.pulls(saved.occupant(id)).total()

  // This comes before the figures' tests, since a lack of room is the better reason to give.
  db.put_load(id, Load {
    ..saved.with_placement(placement, tx.now),
    last_change: stamp(tx, :moved),
  })

  if pulls > shown_pulls {
    trolleys = pulls.with_noun("trolley", "trolleys")
    fail calls.invalid(
      "That lane has just changed, and would now mean pulling {trolleys} aside. The load wasn't moved."
    )
  }

  if added > 0 and -added < shown_saving {
    trolleys = added.with_noun("more trolley", "more trolleys")
    fail calls.invalid(
      "Lane {from_lane} has just changed, and the move would now mean pulling {trolleys} aside. The load wasn't moved."
    )
  }
}

export mutation remove(edit db: State, edit tx: Tx, seen: Seen<ShownLoad>) {
  id = seen.value.id
  seen.check_unchanged(shown(id, db.load_to(:change, tx, id)))
  db.remove_load(id)
}

export mutation set_locked(edit db: State, edit tx: Tx, seen: Seen<ShownLoad>, is_locked: Bool) {
  id = seen.value.id
  saved = db.load_to(:lock, tx, id)
  seen.check_unchanged(shown(id, saved))
  last_change = stamp(tx, if is_locked { :locked } else { :unlocked })
  db.put_load(id, Load { ..saved, is_locked, last_change })
}

fn stamp(tx: Tx, kind: ChangeKind) -> LastChange {
  LastChange { kind, user_id: tx.user_id, at: tx.now }
}

fn details_of(load: Load) -> LoadDetails {
  Placement { lane_id, trolleys, stay } = load.placement
  LoadDetails {
    customer: load.customer,
    trolleys,
    arrives: wall_time(stay.arrives),
    leaves: wall_time(stay.leaves),
    lane_id,
    note: load.note,
  }
}

fn placement_of(typed: LoadDetails, now: Moment, saved_arrival: Moment? = none) -> Placement {
  arrives = moment_of(typed.arrives, field: "arrives")
  leaves = moment_of(typed.leaves, field: "leaves")
  if saved_arrival != arrives { check_year(arrives, now, field: "arrives") }
  check_year(leaves, now, field: "leaves")
  if leaves <= arrives {
    fail calls.invalid("A load has to leave after it arrives.", field: "leaves")
  }

  if typed.lane_id.is_empty() { fail calls.invalid("Choose a lane.", field: "lane_id") }
  Placement { lane_id: typed.lane_id, trolleys: typed.trolleys, stay: Stay { arrives, leaves } }
}

fn moment_of(typed: WallTime, field: Str) -> Moment {
  typed.moment() else fail calls.invalid("The clocks skip that time, as summer time begins.", field)
}

const a_year = 24h * 366

// A mistyped year would take up a lane's places for decades.
fn check_year(moment: Moment, now: Moment, field: Str) {
  if moment < now - a_year or moment > now + a_year {
    fail calls.invalid("That's over a year from today.", field)
  }
}

fn check_move(was: Placement, wanted: Placement, now: Moment, from_lane: Str) {
  // The rules would all hold if no load could be moved.
  claim if wanted.stay.arrives == now.round_down(1m) or now < was.stay.arrives { succeeds }
  claim if was.stay.arrives < wanted.stay.arrives <= now.round_down(1m) { succeeds }
  claim if wanted.lane_id == was.lane_id { succeeds }

  if was.lane_id == wanted.lane_id { return }
  refusal = move_refusal(was.stay.arrives, wanted.stay.arrives, now) else return
  fail calls.invalid(match refusal {
    :for_later =>
      "These trolleys are standing in lane {from_lane}. Enter their move when it happens."
    :needs_later_arrival => "These trolleys have already rolled in. Once they've moved, set their arrival to when they entered the new lane."
  })
}
