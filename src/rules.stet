// The rules that `State.rules` runs after every change, one function for each. A broken rule saves
// nothing, and a `proved require` also shows that no mutation tries to break it.
part of state

type Names = store.Table<Text, UserName>
type Inviters = store.Table<Text, Text>
type Lanes = store.Table<Text, Lane, store.InMemory, LaneIndexes>
type Loads = store.Table<Text, Load, store.InMemory, LoadIndexes>

fn is_by_manager(tx: saved_state.Tx) -> Bool { tx.role >= Role.manager.rank() }

// ## People and lanes

fn only_managers_name_others(before: Names, after: Names, edit tx: saved_state.Tx) {
  is_own_name = after.all_changes(before, (member_id, _, _) => member_id == tx.user_id)
  tx.guard_rule(
    "only a floor manager can set someone else's name",
    is_own_name or is_by_manager(tx),
  )
}

fn only_managers_invite(before: Inviters, after: Inviters, edit tx: saved_state.Tx) {
  holds = after.all_changes(before, (_, _, inviter_id) => {
    is_by_manager(tx) and (inviter_id is none or inviter_id == tx.user_id)
  })

  tx.guard_rule("only a floor manager invites, and only in their own name", holds)
}

fn only_managers_change_lanes(before: Lanes, after: Lanes, edit tx: saved_state.Tx) {
  holds = after.all_changes(before, (_, _, _) => is_by_manager(tx))
  kept = tx.keeps_rule("only a floor manager can change a lane", holds)
  proved require kept
}

// ## Who may change a load

fn planners_change_only_their_own(before: Loads, after: Loads, edit tx: saved_state.Tx) {
  holds = after.all_old_rows(before, load => load.planner_id == tx.user_id or is_by_manager(tx))
  kept = tx.keeps_rule("a planner can only change or remove their own loads", holds)
  proved require kept
}

fn loads_keep_their_planner(before: Loads, after: Loads, edit tx: saved_state.Tx) {
  holds = after.all_changes(before, (_, old_load, new_load) => {
    load = new_load else return true
    load.planner_id == (old_load?.planner_id else tx.user_id)
  })

  kept = tx.keeps_rule("a load stays in the name of whoever entered it", holds)
  proved require kept
}

fn locked_loads_stay(before: Loads, after: Loads, edit tx: saved_state.Tx) {
  holds = after.all_changes(before, (_, old_load, new_load) => {
    was = old_load else return true
    not was.is_locked or (new_load is some(load) and load.differs_only_in_lock(was))
  })

  kept = tx.keeps_rule("a locked load isn't changed, moved or removed", holds)
  proved require kept
}

fn Load.differs_only_in_lock(self, was: Load) -> Bool {
  self == Load { ..was, is_locked: @is_locked, last_change: @last_change }
}

fn only_managers_lock(before: Loads, after: Loads, edit tx: saved_state.Tx) {
  holds = after.all_changes(before, (_, old_load, new_load) => {
    is_by_manager(tx) or (old_load?.is_locked else false) == (new_load?.is_locked else false)
  })

  kept = tx.keeps_rule("only a floor manager can lock or unlock a load", holds)
  proved require kept
}

fn history_never_changes(before: Loads, after: Loads, edit tx: saved_state.Tx) {
  holds = after.all_old_rows(before, load => not load.is_history(tx.now))
  kept = tx.keeps_rule("a load that left over a day ago never changes", holds)
  proved require kept
}

fn only_managers_replan(before: Loads, after: Loads, edit tx: saved_state.Tx) {
  holds = after.all_changes(before, (_, old_load, new_load) => {
    load = new_load else return true
    was = old_load else return load.replanned is none
    if load.placement.lane_id == was.placement.lane_id { return load.replanned == was.replanned }
    replanned = load.replanned else return true
    is_by_manager(tx) and replanned.manager_id == tx.user_id and tx.now < was.placement.stay.arrives
  })

  kept = tx.keeps_rule(
    "only a floor manager replans a load, before it rolls in, and it says so until it next moves",
    holds,
  )
  proved require kept
}

// ## Where a load stands

// With its old arrival, the plan would put it behind loads that it's really blocking. This also
// holds for a load that should have left, since its truck may be late.
fn moved_loads_enter_anew(before: Loads, after: Loads, edit tx: saved_state.Tx) {
  holds = after.all_changes(before, (_, old_load, new_load) => {
    was = old_load?.placement else return true
    moved = new_load?.placement else return true
    is_timely(was, moved, tx.now)
  })

  kept = tx.keeps_rule("a load that has rolled in changes lane only with a later arrival", holds)
  proved require kept
}

fn is_timely(was: Placement, moved: Placement, now: Moment) -> Bool {
  // No move takes a standing load off the floor until later, which would give away its places.
  claim if result and moved.lane_id != was.lane_id and was.stay.includes(now) {
    moved.stay.arrives <= now
  }

  if moved.lane_id == was.lane_id or now < was.stay.arrives { return true }
  this_minute = now.round_down(1m)
  was.stay.arrives < moved.stay.arrives <= this_minute or moved.stay.arrives == this_minute
}

// Standing trolleys can't change places, so only a move or a corrected arrival reorders a lane.
fn standing_loads_keep_their_order(before: Loads, after: Loads, edit tx: saved_state.Tx) {
  holds = after.all_changes(before, (id, old_load, new_load) => {
    was = old_load else return true
    load = new_load else return true
    if load.placement.lane_id != was.placement.lane_id { return true }
    if load.placement.stay.arrives != was.placement.stay.arrives { return true }
    tx.now < was.placement.stay.arrives
      or depth_order(load.occupant(id)) == depth_order(was.occupant(id))
  })

  kept = tx.keeps_rule("a load that has rolled in keeps its place in its lane's order", holds)
  proved require kept
}

// Any other load goes in by the departure that it has now, as Trucks tells the floor to roll it in.
// If it went by an old one, the plan would put it in a place that it never had, and miscount.
fn others_go_by_their_departure(before: Loads, after: Loads, edit tx: saved_state.Tx) {
  holds = after.all_changes(before, (_, old_load, new_load) => {
    load = new_load else return true
    if old_load is some(was) and was.placement.lane_id == load.placement.lane_id {
      (old_stay, stay) = (was.placement.stay, load.placement.stay)
      if stay.arrives == old_stay.arrives and old_stay.has_begun(tx.now) { return true }
      if stay == old_stay and load.departure_at_entry == was.departure_at_entry { return true }
    }

    load.departure_at_entry is none
  })

  kept = tx.keeps_rule(
    "a load that's new, moved, corrected or still to come takes its place by its departure",
    holds,
  )
  proved require kept
}
