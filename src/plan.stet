// A copy of the lanes, and of the loads that are in them over some stretch of time. The queries
// work out their figures from this.
part proofs/plan

import server/backend { User }
import ../share/advice { Prospect }
import ../share/blocking { Pulls, blocks, pulls_caused_by }
import ../share/occupant { Occupant }
import ../share/placement { Stay }
import ../share/pull_count { added_pulls }
import ./account
import ./state { Lane, State, occupant_of }
import ./timeline { Entry, Timeline }

// `db` and `span` say what it's a copy of.
pub type Plan {
  pub readonly lanes: Map<Text, Lane>,
  by_lane: Map<Text, Timeline>,
  pub readonly db: ProofOnly<State>,
  pub readonly span: ProofOnly<Stay>,
}
  claim every id: Text { @lanes.get(id) == @db.lane_row(id) }
  claim every id: Text {
    is_permutation(
      entries_in(@by_lane, id).map(it => it.occupant),
      @db.occupants()
        .filter(it => it.placement.touches(@span))
        .filter(it => it.placement.lane_id == id),
    )
  }

spec fn entries_in(by_lane: Map<Text, Timeline>, lane_id: Str) -> [Entry] {
  if by_lane.get(lane_id) is some(lane) { lane.entries() } else { [] }
}

pub fn Plan.during(db: State, user: User, span: Stay) -> Plan {
  claim identical(result.db, db) and result.span == span

  rows = db.loads_during(user, span)
  entries = rows.map(((id, load)) => Entry {
    occupant: load.occupant(id),
    label: "{load.customer} ({account.name_of(db, load.planner_id)})",
  })

  proof state.same_occupants(db, rows, span)
  prove identical(entries.map(it => it.occupant), rows.map(occupant_of))
  groups = entries.group_by(it => it.occupant.placement.lane_id)
  prove every id: Text {
    identical(groups.get(id) else [], entries.filter(it => it.occupant.placement.lane_id == id))
  }

  by_lane = timelines_of(groups)
  prove every id: Text {
    identical(
      entries_in(by_lane, id).map(it => it.occupant),
      entries.map(it => it.occupant).filter(it => it.placement.lane_id == id),
    )
  }

  Plan {
    lanes: Map.of(db.all_lanes(user), row => row),
    by_lane,
    db: proof_only(db),
    span: proof_only(span),
  }
}

fn timelines_of(groups: Map<Text, List<Entry>>) -> Map<Text, Timeline> {
  claim every id: Text { identical(entries_in(result, id), groups.get(id) else []) }

  var by_lane = Map<Text, Timeline>()
  for lane_id, entries in groups {
    invariant every id: Text {
      identical(entries_in(by_lane, id), if _rest.has(id) { [] } else { groups.get(id) else [] })
    }

    by_lane[lane_id] = Timeline(entries)
  }

  by_lane
}

// The other loads that would share a lane with this one.
pub fn Plan.neighbors(self, load: Occupant) -> List<Entry> {
  proved require @span.covers(load.placement.stay)
  claim is_permutation(
    result.map(it => it.occupant),
    load.neighbors_among(@db.others_than(load.id)),
  )

  proof neighbors_are_kept(
    entries_in(@by_lane, load.placement.lane_id),
    @db.occupants(),
    @span,
    load,
  )
  lane = @by_lane.get(load.placement.lane_id) else return []
  lane.beside(load)
}

// The trolleys that this load would have pulled aside.
pub fn Plan.pulls(self, load: Occupant) -> Pulls {
  proved require @span.covers(load.placement.stay)
  claim result.total() == added_pulls(load, @db.others_than(load.id))

  neighbors = @neighbors(load).map(it => it.occupant)
  proof pull_count.only_neighbors_matter(load, neighbors, @db.others_than(load.id))
  pulls_caused_by(load, neighbors)
}

// A lane as it's offered for a load, with the loads that it would trap there and be trapped by.
pub data Offer { lane: Text, prospect: Prospect, traps: List<Text>, trapped_by: List<Text> }

// Whether it tells the truth about putting that load in its lane, going by every other saved load.
pub spec fn Offer.is_true(self, db: State, load: Occupant) -> Bool {
  db.lane_row(@prospect.lane_id) is some(lane)
    and @lane == lane.name
    and @prospect.describes(load.in_lane(@prospect.lane_id), lane.lengths, db.others_than(load.id))
}

pub spec fn offers_every_lane(offers: [Offer], db: State) -> Bool {
  every id: Text {
    if db.lane_row(id) is not none {
      any offer in offers { offer.prospect.lane_id == id }
    }
  }
}

// An offer for each lane.
pub fn Plan.offers(self, load: Occupant) -> List<Offer> {
  proved require @span.covers(load.placement.stay)
  claim every offer in result { offer.is_true(@db, load) }
  claim offers_every_lane(result, @db)

  @lanes.keys().map(lane_id => @offer(load.in_lane(lane_id)))
}

// The offer of the lane that this load has.
pub fn Plan.offer(self, load: Occupant) -> Offer {
  proved require @span.covers(load.placement.stay)
  claim result.prospect.lane_id == load.placement.lane_id and result.is_true(@db, load)

  lane = @lanes[load.placement.lane_id]
  neighbors = @neighbors(load)
  others = neighbors.map(it => it.occupant)
  proof advice.true_of_the_whole_store(load, lane.lengths, others, @db.others_than(load.id))
  Offer {
    lane: lane.name,
    prospect: advice.prospect(load, lane.lengths, others),
    traps: neighbors.filter(it => blocks(load, it.occupant)).map(it => it.label),
    trapped_by: neighbors.filter(it => blocks(it.occupant, load)).map(it => it.label),
  }
}
