// A copy of the lanes, and of the loads that are in them over some stretch of time. The queries
// work out their figures from this.
part proofs/plan

import server/backend { User }
import ../share/advice { Prospect }
import ../share/blocking { Pulls, blocks, pulls_caused_by }
import ../share/placement { Placement, Stay, Trolleys }
import ../share/pull_count { added_pulls }
import ./account
import ./state { Lane, Load, State }

pub data Entry { id: Text, load: Load, planner: Text }

// `db` and `span` say what it's a copy of.
pub type Plan {
  pub readonly lanes: Map<Text, Lane>,
  by_lane: Map<Text, List<Entry>>,
  pub readonly db: ProofOnly<State>,
  pub readonly span: ProofOnly<Stay>,
}
  claim every id: Text { @lanes.get(id) == @db.lane_row(id) }
  claim every id: Text {
    is_permutation(
      (@by_lane.get(id) else []).map(it => (it.id, it.load)),
      @db.load_rows()
        .filter(row => row.1.placement.touches(@span))
        .filter(row => row.1.placement.lane_id == id),
    )
  }

pub fn Plan.during(db: State, user: User, span: Stay) -> Plan {
  claim identical(result.db, db) and result.span == span

  rows = db.loads_during(user, span)
  entries =
    rows.map(((id, load)) => Entry { id, load, planner: account.name_of(db, load.planner_id) })
  prove identical(entries.map(it => (it.id, it.load)), rows)
  by_lane = entries.group_by(it => it.load.placement.lane_id)
  prove every id: Text {
    identical(by_lane.get(id) else [], entries.filter(it => it.load.placement.lane_id == id))
  }

  prove every id: Text {
    identical(
      (by_lane.get(id) else []).map(it => (it.id, it.load)),
      rows.filter(row => row.1.placement.lane_id == id),
    )
  }

  Plan {
    lanes: Map.of(db.all_lanes(user), row => row),
    by_lane,
    db: proof_only(db),
    span: proof_only(span),
  }
}

// The loads that would share a lane with this placement, apart from the one that has this id.
pub fn Plan.neighbors(self, placement: Placement, except: Str) -> List<Entry> {
  proved require @span.covers(placement.stay)
  claim is_permutation(
    result.map(it => it.load.placement),
    @db.others_than(except).filter(it => it.shares_lane_with(placement)),
  )

  proof neighbors_are_kept(
    @by_lane.get(placement.lane_id) else [],
    @db.load_rows(),
    @span,
    placement,
    except,
  )
  entries = @by_lane.get(placement.lane_id) else return []
  entries.filter(it => it.id != except and it.load.placement.stay.overlaps(placement.stay))
}

// The trolleys that this placement would have pulled aside. `except` is the load's own id.
pub fn Plan.pulls(self, placement: Placement, except: Str) -> Pulls {
  proved require @span.covers(placement.stay)
  claim result.total() == added_pulls(placement, @db.others_than(except))

  neighbors = @neighbors(placement, except).map(it => it.load.placement)
  proof pull_count.only_neighbors_matter(placement, neighbors, @db.others_than(except))
  pulls_caused_by(placement, neighbors)
}

// A lane as it's offered for a load, with the loads that it would trap there and be trapped by.
pub data Offer { lane: Text, prospect: Prospect, traps: List<Text>, trapped_by: List<Text> }

// Whether it tells the truth about its lane, going by every saved load but `except`.
pub spec fn Offer.is_true(self, db: State, trolleys: Trolleys, stay: Stay, except: Str) -> Bool {
  placement = Placement { lane_id: @prospect.lane_id, trolleys, stay }
  db.lane_row(placement.lane_id) is some(lane)
    and @lane == lane.name
    and @prospect.describes(placement, lane.lengths, db.others_than(except))
}

pub spec fn offers_every_lane(offers: [Offer], db: State) -> Bool {
  every id: Text {
    if db.lane_row(id) is not none {
      any offer in offers { offer.prospect.lane_id == id }
    }
  }
}

// An offer for each lane. `except` is the load's own id, or "" if it's new.
pub fn Plan.offers(self, trolleys: Trolleys, stay: Stay, except: Str) -> List<Offer> {
  proved require @span.covers(stay)
  claim every offer in result { offer.is_true(@db, trolleys, stay, except) }
  claim offers_every_lane(result, @db)

  @lanes.keys().map(lane_id => @offer(Placement { lane_id, trolleys, stay }, except))
}

fn Plan.offer(self, placement: Placement, except: Str) -> Offer {
  proved require @span.covers(placement.stay)
  claim result.prospect.lane_id == placement.lane_id
  claim result.is_true(@db, placement.trolleys, placement.stay, except)

  lane = @lanes[placement.lane_id]
  neighbors = @neighbors(placement, except)
  others = neighbors.map(it => it.load.placement)
  proof advice.true_of_the_whole_store(placement, lane.lengths, others, @db.others_than(except))
  Offer {
    lane: lane.name,
    prospect: advice.prospect(placement, lane.lengths, others),
    traps: neighbors.filter(it => blocks(placement, it.load.placement)).map(label),
    trapped_by: neighbors.filter(it => blocks(it.load.placement, placement)).map(label),
  }
}

fn label(entry: Entry) -> Text { "{entry.load.customer} ({entry.planner})" }
