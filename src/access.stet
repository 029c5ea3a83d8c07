// Who may see and do what. Queries and mutations get their rows from these functions, and don't
// test the user themselves. Everyone who has been invited sees the whole plan, so a function that
// reads it only asks for a User, which a visitor's call doesn't have.
part of state

// ## Lanes

// Every lane and its id, with "B2" before "B10".
pub fn State.all_lanes(self, _user: User) -> List<(Text, Lane)> {
  var rows = @lanes.all().to_list()
  text_order.sort_by(edit rows, ((_, lane)) => lane.name)
  rows
}

pub fn State.lane_named(self, _staff: Staff, name: Str) -> (Text, Lane)? {
  @lanes.find(it => it.name, unicode.name_key(name))
}
