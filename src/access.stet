// Who may see and do what. Queries and mutations get their rows from these functions, and don't
// test the user themselves. Everyone who has been invited sees the whole plan, so a function that
// reads it only asks for a User, which a visitor's call doesn't have.
part of state

// ## Lanes

// Every lane and its id, with "B2" before "B10".
pub fn State.all_lanes(self, _user: User) -> List<(Text, Lane)> {
  var rows = @lanes.all().to_list()
  text_order.sort_by(edit rows, ((_, lane)) => lane.name)
  rows
}

pub fn State.lane_named(self, _staff: Staff, name: Str) -> (Text, Lane)? {
  @lanes.find(it => it.name, unicode.name_key(name))
}

// ## Loads

// Who is asking, and when. A mutation goes by its Tx, since that's what the rules see.
pub type Caller { id: Text, role: Int, now: Moment }

pub fn Caller.reading(user: User, now: Moment) -> Caller {
  Caller { id: user.id, role: user.role, now }
}

pub fn Caller.changing(tx: Tx) -> Caller { Caller { id: tx.user_id, role: tx.role, now: tx.now } }

pub fn Caller.owns(self, load: Load) -> Bool { load.planner_id == @id }

fn Caller.is_manager(self) -> Bool { @role >= Role.manager.rank() }

// Returns why they may not change, move or remove this load, or none if they may. The screens ask
// this too, so they offer only what the server would allow.
pub fn Caller.refusal_to_change(self, load: Load) -> Str? {
  if not @owns(load) and not @is_manager() { return "That load is another planner's." }
  if load.is_history(@now) {
    return "That load left over a day ago, so it can't be changed."
  }

  none
}

pub fn State.find_load(self, _user: User, id: Str) -> Load {
  @loads.get(id) else fail calls.not_found("That load has been removed.")
}

pub fn State.load_to_change(self, tx: Tx, id: Str) -> Load {
  load = @loads.get(id) else fail calls.not_found("That load has been removed.")
  if Caller.changing(tx).refusal_to_change(load) is some(reason) { fail calls.forbidden(reason) }
  load
}
