// A load as the rules of blocking see it. Besides its placement, they need whatever decides its
// place among the loads that enter its lane in the same minute.
import ./placement { Placement }

pub data Occupant {
  id: Text,
  placement: Placement,

  // When it was due to leave as it went into this lane. None stands for its present departure.
  departure_at_entry: Moment? = none,
}

// For a load that's still being typed in. Its real id will sort after every other, as this does.
pub const unsaved_id = "~"

// The same load, as it would enter any lane but its own.
pub fn Occupant.afresh(self) -> Occupant { Occupant { ..self, departure_at_entry: none } }

// The same load, if it were to stand in that lane.
pub fn Occupant.in_lane(self, lane_id: Str) -> Occupant {
  if lane_id == @placement.lane_id { return self }
  Occupant { id: @id, placement: Placement { ..@placement, lane_id }, departure_at_entry: none }
}

// Those of `others` that are in its lane at some time in its stay.
pub spec fn Occupant.neighbors_among(self, others: [Occupant]) -> [Occupant] {
  others.filter(it => it.placement.is_in(@placement.lane_id, @placement.stay))
}
