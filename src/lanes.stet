// The lanes, which a floor manager sets up.
import calls
import server/backend { Staff, Tx, User }
import ../share/lengths { Length, Lengths }
import ./state { Lane, LaneName, State }

pub data LaneDetails { name: LaneName, length: Length }
pub data ListedLane { key id: Text, details: LaneDetails }

export query list(user: User, db: State) -> List<ListedLane> {
  db.all_lanes(user).map(((id, lane)) => ListedLane { id, details: details_of(lane) })
}

export mutation add(staff: Staff, edit db: State, edit tx: Tx, details: LaneDetails) -> Text {
  id = tx.new_id()
  check_name_is_free(db, staff, id, details.name)
  db.put_lane(id, Lane { name: details.name, lengths: Lengths { current: details.length } })
  id
}

fn details_of(lane: Lane) -> LaneDetails {
  LaneDetails { name: lane.name, length: lane.lengths.current }
}

fn check_name_is_free(db: State, staff: Staff, id: Str, name: Str) {
  (other_id, other) = db.lane_named(staff, name) else return
  if other_id != id {
    fail calls.invalid("There's already a lane {other.name}.", field: "name")
  }
}
