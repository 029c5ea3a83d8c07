// The lanes, which a floor manager sets up.
import calls { Edit, Seen }
import server/backend { Staff, Tx, User }
import ../share/lengths { Length, Lengths }
import ./state { Lane, LaneName, State }

pub data LaneDetails { name: LaneName, length: Length }
pub data ListedLane { key id: Text, details: LaneDetails, has_loads: Bool }

export query list(user: User, db: State) -> List<ListedLane> {
  db.all_lanes(user).map(((id, lane)) => ListedLane {
    id,
    details: details_of(lane),
    has_loads: db.has_loads_in(id),
  })
}

export mutation add(staff: Staff, edit db: State, edit tx: Tx, details: LaneDetails) -> Text {
  id = tx.new_id()
  check_name_is_free(db, staff, id, details.name)
  db.add_lane(id, Lane { name: details.name, lengths: Lengths { current: details.length } })
  id
}

export mutation update(
  staff: Staff,
  edit db: State,
  edit tx: Tx,
  id: Text,
  change: Edit<LaneDetails>,
) -> LaneDetails {
  typed = change.over(details_of(db.find_lane(staff, id)))
  check_name_is_free(db, staff, id, typed.name)
  db.change_lane(id, typed.name, typed.length, since: tx.now.round_down(1m))
  typed
}

export mutation remove(staff: Staff, edit db: State, id: Text, seen: Seen<LaneDetails>) {
  seen.check_unchanged(details_of(db.find_lane(staff, id)))
  db.remove_lane(id)
}

fn details_of(lane: Lane) -> LaneDetails {
  LaneDetails { name: lane.name, length: lane.lengths.current }
}

fn check_name_is_free(db: State, staff: Staff, id: Str, name: Str) {
  (other_id, other) = db.lane_named(staff, name) else return
  if other_id != id {
    fail calls.invalid("There's already a lane {other.name}.", field: "name")
  }
}
