// A copy of the lanes, and of the loads that are in them over some stretch of time. The queries
// work out their figures from this.
import server/backend { User }
import ../share/advice { Prospect }
import ../share/blocking { blocks }
import ../share/placement { Placement, Stay, Trolleys }
import ./account
import ./state { Lane, Load, State }

pub data Entry { id: Text, load: Load, planner: Text }

pub type Plan { pub readonly lanes: Map<Text, Lane>, by_lane: Map<Text, List<Entry>> }

// Its answers are right for any stay that's within `span`.
pub fn Plan.during(db: State, user: User, span: Stay) -> Plan {
  var by_lane = Map<Text, List<Entry>>()
  for (id, load) in db.loads_during(user, span) {
    entry = Entry { id, load, planner: account.name_of(db, load.planner_id) }
    by_lane.get_or_insert(load.placement.lane_id, []).push(entry)
  }

  Plan { lanes: Map.of(db.all_lanes(user), row => row), by_lane }
}

// The loads that would share a lane with this placement, apart from the one that has this id.
pub fn Plan.neighbors(self, placement: Placement, except: Str) -> List<Entry> {
  entries = @by_lane.get(placement.lane_id) else return []
  entries.filter(it => it.id != except and it.load.placement.stay.overlaps(placement.stay))
}

// A lane as it's offered for a load, with the loads that it would trap there and be trapped by.
pub data Offer { lane: Text, prospect: Prospect, traps: List<Text>, trapped_by: List<Text> }

// An offer for each lane. `except` is the load's own id, or "" if it's new.
pub fn Plan.offers(self, trolleys: Trolleys, stay: Stay, except: Str) -> List<Offer> {
  @lanes.map((lane_id, lane) => {
    placement = Placement { lane_id, trolleys, stay }
    neighbors = @neighbors(placement, except)
    Offer {
      lane: lane.name,
      prospect: advice.prospect(placement, lane.lengths, neighbors.map(it => it.load.placement)),
      traps: neighbors.filter(it => blocks(placement, it.load.placement)).map(label),
      trapped_by: neighbors.filter(it => blocks(it.load.placement, placement)).map(label),
    }
  })
}

fn label(entry: Entry) -> Text { "{entry.load.customer} ({entry.planner})" }
