import ../share/occupant { standing }

test "it finds a load's neighbors among many batches, however long one of them stays" {
  var loads = List.filled_by(200, i => Occupant { ..standing("a", 1, i, i + 2), id: "{i}" })
  loads[3] = Occupant { ..standing("a", 1, 3, 150), id: "long" }
  timeline = Timeline(loads.map(occupant => Entry { occupant, label: "Bloemen (Ann)" }))
  expect timeline.beside(loads[64]).map(it => it.occupant.id) == ["long", "63", "65"]
  expect timeline.beside(loads[199]).map(it => it.occupant.id) == ["198"]
  expect Timeline([]).beside(loads[0]).is_empty()
}
