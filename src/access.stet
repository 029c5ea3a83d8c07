// Who may see and do what. Queries and mutations get their rows from these functions, and don't
// test the user themselves. Everyone who has been invited sees the whole plan, so a function that
// reads it only asks for a User.
import extra/text_order
import server/backend { User }
import ./state { Lane, State }

// Every lane and its id, with "B2" before "B10".
pub fn lanes(db: State, _user: User) -> List<(Text, Lane)> {
  var rows = db.lanes.all().to_list()
  text_order.sort_by(edit rows, ((_, lane)) => lane.name)
  rows
}
