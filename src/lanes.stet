// The lanes, which a floor manager sets up.
import calls
import unicode
import server/backend { Staff, Tx, User }
import ../share/lengths { Length, Lengths }
import ./access
import ./state { Lane, LaneName, State }

pub data LaneDetails { name: LaneName, length: Length }
pub data ListedLane { key id: Text, details: LaneDetails }

export query list(user: User, db: State) -> List<ListedLane> {
  access.lanes(db, user).map(((id, lane)) => ListedLane { id, details: details_of(lane) })
}

export mutation add(_: Staff, edit db: State, edit tx: Tx, details: LaneDetails) -> Text {
  id = tx.new_id()
  check_name_is_free(db, id, details.name)
  db.lanes.insert(id, Lane { name: details.name, lengths: Lengths { current: details.length } })
  id
}

fn details_of(lane: Lane) -> LaneDetails {
  LaneDetails { name: lane.name, length: lane.lengths.current }
}

fn check_name_is_free(db: State, id: Str, name: Str) {
  (other_id, other) = db.lanes.find(it => it.name, unicode.name_key(name)) else return
  if other_id != id {
    fail calls.invalid("There's already a lane {other.name}.", field: "name")
  }
}
