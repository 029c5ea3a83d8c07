// What the server saves, and the rules that it follows. Rows are held in memory, and each change is
// synced to a log on disk before the reply is sent.
part access
part capacity
part changes
part delays
part lookups
part replan_moves
part proofs/state

import calls
import unicode
import extra/text_order
import server/backend { Staff, Tx, User }
import server/members
import server/saved_state
import server/store
import ../share/blocking { depth_order, pulls_caused_by }
import ../share/lengths { Length, Lengths }
import ../share/occupant { Occupant }
import ../share/placement { Placement, Stay }
import ../share/pull_count { added_pulls, total_pulls }
import ../share/room { Room, room_during }
import ../share/store_time
import ./roles { Role }

// A form shows the message that follows each `where`.
pub type UserName = Text
  where not it.is_blank() and it.char_count() <= 100, "Enter a name of up to 100 characters."

pub type LaneName = Text
  where not it.is_blank() and it.char_count() <= 12, "Enter a name of up to 12 characters."

pub type CustomerName = Text
  where not it.is_blank() and it.char_count() <= 60, "Enter a customer, in up to 60 characters."

pub type Note = Text where it.char_count() <= 300, "Keep the note to 300 characters."

pub data Lane { name: LaneName, lengths: Lengths }

pub data LaneIndexes { name: store.Index<Text> }

pub LaneIndexes is store.Indexes<Text, Lane> {
  fn add_keys(edit self, _id: Text, lane: Lane) { @name.add_unique(unicode.name_key(lane.name)) }
}

pub type ChangeKind = entered | changed | moved | locked | unlocked
pub data LastChange { kind: ChangeKind, user_id: Text, at: Moment }

// A replan put the load in its lane. The old lane goes by name, since it may be renamed or removed.
pub data Replanned { from_lane: Text, manager_id: Text }

pub data Load {
  planner_id: Text,
  customer: CustomerName,
  note: Note = "",
  placement: Placement,
  is_locked: Bool = false,
  last_change: LastChange,
  replanned: Replanned? = none,

  // When it was due to leave as it rolled in. None stands for its present departure. So this is set
  // when a standing load's departure changes, and is none again once it gets another lane or
  // arrival.
  departure_at_entry: Moment? = none,
}

pub fn Load.occupant(self, id: Str) -> Occupant {
  Occupant { id, placement: @placement, departure_at_entry: @departure_at_entry }
}

pub fn occupant_of(row: (Text, Load)) -> Occupant { row.1.occupant(row.0) }

// A load counts as replanned until its lane next changes. Once it has rolled in, it keeps its place
// in the lane's order until it gets another lane or arrival.
pub fn Load.with_placement(self, placement: Placement, now: Moment) -> Load {
  (was, stay) = (@placement.stay, placement.stay)
  if placement.lane_id != @placement.lane_id {
    return Load { ..self, placement, replanned: none, departure_at_entry: none }
  }

  if stay == was { return Load { ..self, placement } }
  is_standing = stay.arrives == was.arrives and was.has_begun(now)
  departure_at_entry = if is_standing { some(@departure_at_entry else was.leaves) } else { none }
  Load { ..self, placement, departure_at_entry }
}

// A truck can be late, so there's a day in which to correct a load that should have left.
pub fn Load.is_history(self, now: Moment) -> Bool { now > @placement.stay.leaves + 24h }

pub fn Load.is_for(self, customer: Str) -> Bool {
  unicode.name_key(@customer) == unicode.name_key(customer)
}

fn Load.differs_only_in_lock(self, was: Load) -> Bool {
  self == Load { ..was, is_locked: @is_locked, last_change: @last_change }
}

pub data LoadIndexes {
  lane: store.Index<Text>,
  leaves: store.Index<Moment>,
  leaves_lane: store.Index<(Text, Moment)>,
}

pub LoadIndexes is store.Indexes<Text, Load> {
  fn add_keys(edit self, _id: Text, load: Load) {
    @lane.add(load.placement.lane_id)
    @leaves.add(load.placement.stay.leaves)
    @leaves_lane.add((load.placement.lane_id, load.placement.stay.leaves))
  }
}

// The lanes and loads are private to this module, so other code reads them through access.stet.
pub type State {
  // By user id. Show these to others, and not email addresses.
  pub names: store.Table<Text, UserName> = store.Table(),

  // By user id, the id of whoever last invited them. They may have accepted since.
  pub inviters: store.Table<Text, Text> = store.Table(),
  lanes: store.Table<Text, Lane, store.InMemory, LaneIndexes> = store.Table(),  // by id
  loads: store.Table<Text, Load, store.InMemory, LoadIndexes> = store.Table(),  // by id
}

pub State is store.Tables

pub const database = saved_state.Database<State>.new()

// Users sign in with an email address that they've shown is theirs. Their session is in a cookie.
pub const store_options: saved_state.Options = saved_state.Options {
  members: members.Options {
    token_transport: :cookie,
    names: :confirmed_emails,
    // So that an admin who leaves can be removed by another. Any admin can then demote or disable
    // the rest, as README.md says.
    top_role: Role.admin.rank(),
  },
}

pub State is saved_state.Stored {
  keeps_members = true
  keeps_jobs = true
  staff_role = Role.manager.rank()  // The lowest rank for an export that takes `Staff`.

  // This runs after every change, whichever mutation made it. If a rule is broken, nothing is
  // saved. Each `proved require` also shows that no mutation tries to break its rule.
  fn rules(before: State, after: State, edit tx: saved_state.Tx) {
    State { names, inviters, lanes, loads } = after
    is_manager = tx.role >= Role.manager.rank()

    only_own_name = names.all_changes(before.names, (member_id, _, _) => member_id == tx.user_id)
    tx.guard_rule("only a floor manager can set someone else's name", only_own_name or is_manager)

    own_invitations = inviters.all_changes(before.inviters, (_, _, inviter_id) => {
      is_manager and (inviter_id is none or inviter_id == tx.user_id)
    })

    tx.guard_rule("only a floor manager invites, and only in their own name", own_invitations)

    managers_lanes = lanes.all_changes(before.lanes, (_, _, _) => is_manager)
    kept_lanes = tx.keeps_rule("only a floor manager can change a lane", managers_lanes)
    proved require kept_lanes

    own_loads =
      loads.all_old_rows(before.loads, load => load.planner_id == tx.user_id or is_manager)
    kept_own_loads = tx.keeps_rule("a planner can only change or remove their own loads", own_loads)
    proved require kept_own_loads

    same_planner = loads.all_changes(before.loads, (_, old_load, new_load) => {
      load = new_load else return true
      load.planner_id == (old_load?.planner_id else tx.user_id)
    })

    kept_planner = tx.keeps_rule("a load stays in the name of whoever entered it", same_planner)
    proved require kept_planner

    locks_hold = loads.all_changes(before.loads, (_, old_load, new_load) => {
      was = old_load else return true
      not was.is_locked or (new_load is some(load) and load.differs_only_in_lock(was))
    })

    kept_locks = tx.keeps_rule("a locked load isn't changed, moved or removed", locks_hold)
    proved require kept_locks

    managers_locks = loads.all_changes(before.loads, (_, old_load, new_load) => {
      is_manager or (old_load?.is_locked else false) == (new_load?.is_locked else false)
    })

    kept_lockers = tx.keeps_rule("only a floor manager can lock or unlock a load", managers_locks)
    proved require kept_lockers

    not_history = loads.all_old_rows(before.loads, load => not load.is_history(tx.now))
    kept_history = tx.keeps_rule("a load that left over a day ago never changes", not_history)
    proved require kept_history

    // Otherwise the plan would give away places that trolleys are still standing in.
    stays_on_floor = loads.all_changes(before.loads, (_, old_load, new_load) => {
      was = old_load?.placement else return true
      moved = new_load?.placement else return true
      moved.lane_id == was.lane_id or not was.stay.includes(tx.now) or moved.stay.arrives <= tx.now
    })

    kept_on_floor =
      tx.keeps_rule("no move takes a standing load off the floor until later", stays_on_floor)
    proved require kept_on_floor

    // Otherwise the plan would put it behind loads that it's really blocking. This also holds for a
    // load that should have left, since its truck may be late.
    this_minute = tx.now.round_down(1m)
    enters_anew = loads.all_changes(before.loads, (_, old_load, new_load) => {
      was = old_load?.placement else return true
      moved = new_load?.placement else return true
      if moved.lane_id == was.lane_id or tx.now < was.stay.arrives { return true }
      was.stay.arrives < moved.stay.arrives <= this_minute or moved.stay.arrives == this_minute
    })

    kept_arrival =
      tx.keeps_rule("a load that has rolled in changes lane only with a later arrival", enters_anew)
    proved require kept_arrival

    // Standing trolleys can't change places, so only a move or a corrected arrival reorders a lane.
    keeps_place = loads.all_changes(before.loads, (id, old_load, new_load) => {
      was = (old_load else return true).occupant(id)
      load = (new_load else return true).occupant(id)
      if load.placement.lane_id != was.placement.lane_id { return true }
      if load.placement.stay.arrives != was.placement.stay.arrives { return true }
      tx.now < was.placement.stay.arrives or depth_order(load) == depth_order(was)
    })

    kept_place =
      tx.keeps_rule("a load that has rolled in keeps its place in its lane's order", keeps_place)
    proved require kept_place

    takes_place = loads.all_changes(before.loads, (_, old_load, new_load) => {
      load = new_load else return true
      if old_load is some(was) and was.placement.lane_id == load.placement.lane_id {
        (old_stay, stay) = (was.placement.stay, load.placement.stay)
        if stay.arrives == old_stay.arrives and old_stay.has_begun(tx.now) { return true }
        if stay == old_stay and load.departure_at_entry == was.departure_at_entry { return true }
      }

      load.departure_at_entry is none
    })

    took_place = tx.keeps_rule(
      "a load that's new, moved, corrected or still to come takes its place by its departure",
      takes_place,
    )
    proved require took_place

    true_replans = loads.all_changes(before.loads, (_, old_load, new_load) => {
      load = new_load else return true
      was = old_load else return load.replanned is none
      if load.placement.lane_id == was.placement.lane_id { return load.replanned == was.replanned }
      replanned = load.replanned else return true
      is_manager and replanned.manager_id == tx.user_id and tx.now < was.placement.stay.arrives
    })

    kept_replans = tx.keeps_rule(
      "only a floor manager replans a load, before it rolls in, and it says so until it next moves",
      true_replans,
    )
    proved require kept_replans

    // No mutation even tries to overfill a lane, so it's never left to `invariants` to refuse one.
    if not tx.skips_proof {
      proved require if before.is_valid() { after.is_valid() }
    }
  }

  // This also runs after every change, and on all the rows that a new release starts with.
  fn invariants(before: State, after: State, edit checks: saved_state.Checks) {
    after.guard_capacity(before, edit checks)
    proved require if before.is_valid() and checks.have_passed() { after.is_valid() }
  }
}
