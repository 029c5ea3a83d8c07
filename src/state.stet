// What the server saves, and the rules that it follows. Rows are held in memory, and each change is
// synced to a log on disk before the reply is sent.
part access
part capacity
part changes
part delays
part lookups
part replan_moves
part rules
part proofs/state

import calls
import unicode
import extra/text_order
import server/backend { Staff, Tx, User }
import server/members
import server/saved_state
import server/store
import ../share/blocking { depth_order, pulls_caused_by }
import ../share/lengths { Length, Lengths }
import ../share/occupant { Occupant }
import ../share/placement { Placement, Stay }
import ../share/pull_count { added_pulls, total_pulls }
import ../share/room { Room, room_during }
import ../share/store_time
import ./roles { Role }

// A form shows the message that follows each `where`.
pub type UserName = Text
  where not it.is_blank() and it.char_count() <= 100, "Enter a name of up to 100 characters."

pub type LaneName = Text
  where not it.is_blank() and it.char_count() <= 12, "Enter a name of up to 12 characters."

pub type CustomerName = Text
  where not it.is_blank() and it.char_count() <= 60, "Enter a customer, in up to 60 characters."

pub type Note = Text where it.char_count() <= 300, "Keep the note to 300 characters."

pub data Lane { name: LaneName, lengths: Lengths }

pub data LaneIndexes { name: store.Index<Text> }

pub LaneIndexes is store.Indexes<Text, Lane> {
  fn add_keys(edit self, _id: Text, lane: Lane) { @name.add_unique(unicode.name_key(lane.name)) }
}

pub type ChangeKind = entered | changed | moved | locked | unlocked
pub data LastChange { kind: ChangeKind, user_id: Text, at: Moment }

// A replan put the load in its lane. The old lane goes by name, since it may be renamed or removed.
pub data Replanned { from_lane: Text, manager_id: Text }

pub data Load {
  planner_id: Text,
  customer: CustomerName,
  note: Note = "",
  placement: Placement,
  is_locked: Bool = false,
  last_change: LastChange,
  replanned: Replanned? = none,

  // When it was due to leave as it rolled in. None stands for its present departure. So this is set
  // when a standing load's departure changes, and is none again once it gets another lane or
  // arrival.
  departure_at_entry: Moment? = none,
}

pub fn Load.occupant(self, id: Str) -> Occupant {
  Occupant { id, placement: @placement, departure_at_entry: @departure_at_entry }
}

pub fn occupant_of(row: (Text, Load)) -> Occupant { row.1.occupant(row.0) }

// A load counts as replanned until its lane next changes. Once it has rolled in, it keeps its place
// in the lane's order until it gets another lane or arrival.
pub fn Load.with_placement(self, placement: Placement, now: Moment) -> Load {
  (was, stay) = (@placement.stay, placement.stay)
  if placement.lane_id != @placement.lane_id {
    return Load { ..self, placement, replanned: none, departure_at_entry: none }
  }

  if stay == was { return Load { ..self, placement } }
  is_standing = stay.arrives == was.arrives and was.has_begun(now)
  departure_at_entry = if is_standing { some(@departure_at_entry else was.leaves) } else { none }
  Load { ..self, placement, departure_at_entry }
}

// A truck can be late, so there's a day in which to correct a load that should have left.
pub fn Load.is_history(self, now: Moment) -> Bool { now > @placement.stay.leaves + 24h }

pub fn Load.is_for(self, customer: Str) -> Bool {
  unicode.name_key(@customer) == unicode.name_key(customer)
}

pub data LoadIndexes {
  lane: store.Index<Text>,
  leaves: store.Index<Moment>,
  leaves_lane: store.Index<(Text, Moment)>,
}

pub LoadIndexes is store.Indexes<Text, Load> {
  fn add_keys(edit self, _id: Text, load: Load) {
    @lane.add(load.placement.lane_id)
    @leaves.add(load.placement.stay.leaves)
    @leaves_lane.add((load.placement.lane_id, load.placement.stay.leaves))
  }
}

// The lanes and loads are private to this module, so other code reads them through access.stet.
pub type State {
  // By user id. Show these to others, and not email addresses.
  pub names: store.Table<Text, UserName> = store.Table(),

  // By user id, the id of whoever last invited them. They may have accepted since.
  pub inviters: store.Table<Text, Text> = store.Table(),
  lanes: store.Table<Text, Lane, store.InMemory, LaneIndexes> = store.Table(),  // by id
  loads: store.Table<Text, Load, store.InMemory, LoadIndexes> = store.Table(),  // by id
}

pub State is store.Tables

pub const database = saved_state.Database<State>.new()

// Users sign in with an email address that they've shown is theirs. Their session is in a cookie.
pub const store_options: saved_state.Options = saved_state.Options {
  members: members.Options {
    token_transport: :cookie,
    names: :confirmed_emails,
    // So that an admin who leaves can be removed by another. Any admin can then demote or disable
    // the rest, as README.md says.
    top_role: Role.admin.rank(),
  },
}

pub State is saved_state.Stored {
  keeps_members = true
  keeps_jobs = true
  staff_role = Role.manager.rank()  // The lowest rank for an export that takes `Staff`.

  // This runs after every change, whichever mutation made it. The rules are in rules.stet.
  fn rules(before: State, after: State, edit tx: saved_state.Tx) {
    State { names, inviters, lanes, loads } = after
    only_managers_name_others(before.names, names, edit tx)
    only_managers_invite(before.inviters, inviters, edit tx)
    only_managers_change_lanes(before.lanes, lanes, edit tx)

    planners_change_only_their_own(before.loads, loads, edit tx)
    loads_keep_their_planner(before.loads, loads, edit tx)
    locked_loads_stay(before.loads, loads, edit tx)
    only_managers_lock(before.loads, loads, edit tx)
    history_never_changes(before.loads, loads, edit tx)
    only_managers_replan(before.loads, loads, edit tx)

    moved_loads_enter_anew(before.loads, loads, edit tx)
    standing_loads_keep_their_order(before.loads, loads, edit tx)
    others_go_by_their_departure(before.loads, loads, edit tx)

    // No mutation even tries to overfill a lane, so it's never left to `invariants` to refuse one.
    if not tx.skips_proof {
      proved require if before.is_valid() { after.is_valid() }
    }
  }

  // This also runs after every change, and on all the rows that a new release starts with.
  fn invariants(before: State, after: State, edit checks: saved_state.Checks) {
    after.guard_capacity(before, edit checks)
    proved require if before.is_valid() and checks.have_passed() { after.is_valid() }
  }
}
