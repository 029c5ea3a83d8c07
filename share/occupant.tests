// Helpers for the tests of who blocks whom.
import ./placement { Sketch, placed }

pub fn standing(lane_id: Str, trolleys: Trolleys, arrives: Int, leaves: Int) -> Occupant {
  Occupant("", placed(lane_id, trolleys, arrives, leaves))
}

// Each is entered after the one before it.
pub fn occupants(sketches: [Sketch]) -> List<Occupant> {
  List.filled_by(sketches.size, i => Occupant(i.zero_pad(6), sketches[i].placement()))
}

pub fn unsaved(sketch: Sketch) -> Occupant { Occupant(unsaved_id, sketch.placement()) }
