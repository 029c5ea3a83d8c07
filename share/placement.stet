// Where a load stands, and for how long. That's all that the rules of room need to know of it.
import ./lengths { max_length }

pub type Trolleys = Int where 1 <= it <= max_length, "Enter from 1 to 60 trolleys."

pub data Stay { arrives: Moment, leaves: Moment } where arrives < leaves

pub data Placement { lane_id: Text, trolleys: Trolleys, stay: Stay }

// A load has gone by the moment at which it leaves, so another can take its places then.
pub fn Stay.includes(self, moment: Moment) -> Bool { @arrives <= moment < @leaves }

pub fn Stay.has_begun(self, now: Moment) -> Bool { @arrives <= now }

// The stay once its truck has been put off, by one press of "30 min late".
pub fn Stay.put_off(self) -> Stay { Stay { ..self, leaves: @leaves + 30m } }

pub spec fn Stay.covers(self, other: Stay) -> Bool {
  @arrives <= other.arrives and other.leaves <= @leaves
}

// From the first of their arrivals to the last of their departures.
pub fn span_of(stays: [Stay]) -> Stay? {
  claim (result is none) == stays.is_empty()
  claim if result is some(span) {
    every stay in stays { span.covers(stay) }
  }

  Stay {
    arrives: try stays.map(it => it.arrives).min(),
    leaves: try stays.map(it => it.leaves).max(),
  }
}

pub fn Stay.overlaps(self, other: Stay) -> Bool {
  claim result == (@includes(other.arrives) or other.includes(@arrives))

  @arrives < other.leaves and other.arrives < @leaves
}

// Whether it's in the store at some time in `span`, or leaves just as that begins.
pub spec fn Stay.touches(self, span: Stay) -> Bool {
  @arrives < span.leaves and span.arrives <= @leaves
}

pub spec fn Placement.touches(self, span: Stay) -> Bool { @stay.touches(span) }

pub spec fn Placement.is_in(self, lane_id: Str, during: Stay) -> Bool {
  @lane_id == lane_id and @stay.overlaps(during)
}

// How many of a lane's places it takes up at that moment.
pub fn Placement.places_in(self, lane_id: Str, moment: Moment) -> Int {
  claim result
    == if @lane_id == lane_id and @stay.arrives <= moment < @stay.leaves { @trolleys } else { 0 }

  if @lane_id == lane_id and @stay.includes(moment) { @trolleys } else { 0 }
}
