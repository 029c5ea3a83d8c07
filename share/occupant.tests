// Helpers for the tests of who blocks whom.
import ./placement { Few, Sketch, Trolleys, hour, placed }

pub fn standing(lane_id: Str, trolleys: Trolleys, arrives: Int, leaves: Int) -> Occupant {
  Occupant { id: "", placement: placed(lane_id, trolleys, arrives, leaves) }
}

// A load to generate. `was_for` is how many hours it was to stay as it rolled in, if that's
// changed.
pub data LoadSketch { sketch: Sketch, was_for: Few? }

fn LoadSketch.occupant(self, id: Str) -> Occupant {
  departure_at_entry = @was_for.map(hours => hour(@sketch.arrives + hours))
  Occupant { id, placement: @sketch.placement(), departure_at_entry }
}

// Each is entered after the one before it.
pub fn occupants(sketches: [LoadSketch]) -> List<Occupant> {
  List.filled_by(sketches.size, i => sketches[i].occupant(i.zero_pad(6)))
}

pub fn unsaved(sketch: LoadSketch) -> Occupant { sketch.occupant(unsaved_id) }
