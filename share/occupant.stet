// A load as the rules of blocking see it. Besides its placement, they need whatever decides its
// place among the loads that enter its lane in the same minute.
import ./placement { Placement, Stay, Trolleys }

pub data Occupant {
  id: Text,
  lane_id: Text,
  trolleys: Trolleys,
  stay: Stay,
  departure_at_entry: Moment,  // When it was due to leave as it went into this lane.
}

// For a load that's still being typed in. Its real id will sort after every other, as this does.
pub const unsaved_id = "~"

pub fn Occupant.new(id: Str, placement: Placement, departure_at_entry: Moment? = none) -> Occupant {
  Placement { lane_id, trolleys, stay } = placement
  Occupant { id, lane_id, trolleys, stay, departure_at_entry: departure_at_entry else stay.leaves }
}

pub fn Occupant.placement(self) -> Placement {
  Placement { lane_id: @lane_id, trolleys: @trolleys, stay: @stay }
}

// The same load, if it were to stand in that lane. It would enter any but its own afresh.
pub fn Occupant.in_lane(self, lane_id: Str) -> Occupant {
  if lane_id == @lane_id {
    self
  } else {
    Occupant { ..self, lane_id, departure_at_entry: @stay.leaves }
  }
}

pub spec fn Occupant.shares_lane_with(self, other: Occupant) -> Bool {
  @lane_id == other.lane_id and @stay.overlaps(other.stay)
}
