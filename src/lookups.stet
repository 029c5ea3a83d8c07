// Finding the saved lanes and loads, by an id or an index. Other modules get rows from access.stet.
part of state

// ## What's saved, for the claims of other modules

pub spec fn State.lane_row(self, id: Str) -> Lane? { @lanes.row(id) }

pub spec fn State.load_row(self, id: Str) -> Load? { @loads.row(id) }

pub spec fn State.load_rows(self) -> [(Text, Load)] { @loads.entries() }

pub spec fn State.occupants(self) -> [Occupant] { @load_rows().map(occupant_of) }

// Where every load but this one stands.
pub spec fn State.others_than(self, id: Str) -> [Occupant] {
  @occupants().filter(it => it.id != id)
}

// ## Lanes

fn State.saved_lane(self, id: Str) -> Lane {
  @lanes.get(id) else fail calls.not_found("That lane has been removed.")
}

pub fn State.lane_name_of(self, load: Load) -> Text { @saved_lane(load.placement.lane_id).name }

pub fn State.has_loads_in(self, lane_id: Str) -> Bool {
  @loads.count_by(it => it.lane, lane_id) > 0
}

// ## Loads

fn State.saved_load(self, id: Str) -> Load {
  @loads.get(id) else fail calls.not_found("That load has been removed.")
}

// How many loads leave at that moment or later.
fn State.count_leaving_from(self, moment: Moment) -> Int {
  @loads.all_by(it => it.leaves).from(moment).count()
}

fn State.rows_during(self, span: Stay) -> List<(Text, Load)> {
  claim is_permutation(result, @load_rows().filter(row => row.1.placement.touches(span)))

  not_gone = @loads.all_by(it => it.leaves).from(span.arrives).keys()
  prove every id: Text {
    not_gone.has(id)
      == (@loads.row(id) is some(load) and span.arrives <= load.placement.stay.leaves)
  }

  @rows_among(not_gone, stay => stay.arrives < span.leaves)
}

// A replan asks this for each of its moves, so it mustn't read the lane's whole history.
fn State.rows_in(self, lane_id: Str, stay: Stay) -> List<(Text, Load)> {
  claim is_permutation(result, @load_rows().filter(row => row.1.placement.is_in(lane_id, stay)))

  not_gone = @loads.all_by(it => it.leaves_lane).under(lane_id).from((lane_id, stay.arrives)).keys()
  prove every id: Text {
    if not_gone.has(id) {
      @loads.row(id) is some(load) and load.placement.lane_id == lane_id
    }
  }

  prove every id: Text {
    if @loads.row(id) is some(load)
        and load.placement.lane_id == lane_id
        and stay.arrives <= load.placement.stay.leaves {
      not_gone.has(id)
    }
  }

  @rows_among(not_gone, it => it.overlaps(stay))
}

// Of the loads that an index has found, those whose stays are wanted. It copies no others.
fn State.rows_among(self, found: [Text], is_wanted: fn(Stay) -> Bool) -> List<(Text, Load)> {
  claim is_permutation(
    result,
    @load_rows().filter(row => found.has(row.0) and is_wanted(row.1.placement.stay)),
  )

  wanted = found.filter(id => @loads.read(id, load => is_wanted(load.placement.stay)) == true)

  // An index has each load once, but a proof only knows that of a Set.
  ids = Set.of(wanted).into_list()
  prove every id: Text {
    ids.has(id)
      == (found.has(id) and @loads.row(id) is some(load) and is_wanted(load.placement.stay))
  }

  prove ids.all_distinct(id => id)
  rows = ids.map(id => (id, @loads.get(id) else panic("the index has only saved loads")))
  prove every row in @load_rows() { @loads.row(row.0) == row.1 }
  prove every row in rows { @loads.row(row.0) == row.1 and ids.has(row.0) }
  prove every row in rows {
    found.has(row.0) and is_wanted(row.1.placement.stay) and @load_rows().has(row)
  }

  prove every row in @load_rows() {
    if found.has(row.0) and is_wanted(row.1.placement.stay) { rows.has(row) }
  }

  proof same_rows(
    rows,
    @load_rows().filter(row => found.has(row.0) and is_wanted(row.1.placement.stay)),
  )
  rows
}

fn State.loads_on(self, truck: Truck) -> List<Text> {
  claim result.all_distinct(id => id)
  claim every id: Text {
    result.has(id) == (@load_row(id) is some(load) and truck.takes(load))
  }

  // The index has each load once, but a proof only knows that of a Set.
  leaving = Set.of(@loads.all_with_key(it => it.leaves, truck.leaves).keys()).into_list()
  prove every id: Text {
    leaving.has(id) == (@load_row(id) is some(load) and load.placement.stay.leaves == truck.leaves)
  }

  leaving.filter(id => @loads.read(id, load => load.is_for(truck.customer)) == true)
}
