// Who may see and do what. Queries and mutations get their rows from these functions, and don't
// test the user themselves. Everyone who has been invited sees the whole plan, so a function that
// reads it only asks for a User, which a visitor's call doesn't have.
part of state

// ## Lanes

// Every lane and its id, with "B2" before "B10".
pub fn State.all_lanes(self, _user: User) -> List<(Text, Lane)> {
  claim every row in result { @lane_row(row.0) == row.1 }
  claim every id: Text {
    if @lane_row(id) is not none {
      any row in result { row.0 == id }
    }
  }

  var rows = @lanes.all().to_list()
  text_order.sort_by(edit rows, ((_, lane)) => lane.name)
  rows
}

pub fn State.find_lane(self, _staff: Staff, id: Str) -> Lane { @saved_lane(id) }

pub fn State.lane_named(self, _staff: Staff, name: Str) -> (Text, Lane)? {
  @lanes.find(it => it.name, unicode.name_key(name))
}

// ## Loads

// Who is asking, and when. A mutation goes by its Tx, since that's what the rules see.
pub type Caller { id: Text, role: Int, now: Moment }

pub fn Caller.reading(user: User, now: Moment) -> Caller {
  Caller { id: user.id, role: user.role, now }
}

pub fn Caller.changing(tx: Tx) -> Caller { Caller { id: tx.user_id, role: tx.role, now: tx.now } }

pub fn Caller.owns(self, load: Load) -> Bool { load.planner_id == @id }

fn Caller.is_manager(self) -> Bool { @role >= Role.manager.rank() }

// To change a load is also to move or remove it, and to lock one is also to unlock it.
pub type LoadAction = change | lock

// Returns why they may not do that to this load, or none if they may. The screens ask this too, so
// they offer only what the server would allow.
pub fn Caller.refusal(self, action: LoadAction, load: Load) -> Str? {
  // The rules would all hold if nobody could do anything.
  claim if @owns(load) and not load.is_locked and @now < load.placement.stay.leaves {
    action is :lock or result is none
  }

  if load.is_history(@now) {
    return "That load left over a day ago, so it can't be changed."
  }

  load_rules(action, is_manager: @is_manager(), is_own: @owns(load), is_locked: load.is_locked)
}

// The first row that matches wins.
table load_rules(action: LoadAction, is_manager: Bool, is_own: Bool, is_locked: Bool) -> Str? {
  :lock   | true  | _     | _     => none
  :lock   | false | _     | _     => "Only a floor manager can lock or unlock a load."
  :change | false | false | _     => "That load is another planner's."
  :change | false | true  | true  => "That load is locked. Ask the floor manager to unlock it."
  :change | true  | _     | true  => "That load is locked. Unlock it first."
  :change | _     | _     | false => none
}

// The loads that are in the store at some time in `span`, or that leave just as it begins.
pub fn State.loads_during(self, _user: User, span: Stay) -> List<(Text, Load)> {
  claim is_permutation(result, @load_rows().filter(row => row.1.placement.touches(span)))

  @rows_during(span)
}

pub fn State.count_loads_from(self, _user: User, moment: Moment) -> Int {
  @count_leaving_from(moment)
}

pub fn State.find_load(self, _user: User, id: Str) -> Load { @saved_load(id) }

pub fn State.load_if_saved(self, _user: User, id: Str) -> Load? { @loads.get(id) }

// Returns the load if the caller may do `action` to it. Otherwise the page shows why they may not.
pub fn State.load_to(self, action: LoadAction, tx: Tx, id: Str) -> Load {
  load = @saved_load(id)
  if Caller.changing(tx).refusal(action, load) is some(reason) { fail calls.forbidden(reason) }
  load
}

// Returns the ids of a truck's loads if the caller may change every one, since they go together.
pub fn State.truck_to_change(self, tx: Tx, truck: Truck) -> List<Text> {
  claim if succeeds { result.all_distinct(id => id) }
  claim if succeeds {
    every id: Text {
      result.has(id) == (@load_row(id) is some(load) and truck.takes(load))
    }
  }

  claim succeeds == every id: Text {
    if @load_row(id) is some(load) and truck.takes(load) {
      Caller.changing(tx).refusal(:change, load) is none
    }
  }

  ids = @loads_on(truck)
  for id in ids {
    load = @saved_load(id)
    if Caller.changing(tx).refusal(:change, load) is some(reason) {
      fail calls.forbidden(
        "Nothing was put off, since this truck also takes a load from lane {@lane_name_of(load)}. {reason}"
      )
    }
  }

  ids
}
