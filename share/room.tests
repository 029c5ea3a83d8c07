import ./placement { Early, Sketch, hour, placed, stay }

const ten = Lengths { current: 10 }

test "a lane is tightest when most loads overlap, even in the middle of the stay" {
  loads = [
    placed("a", 2, 13, 16), placed("a", 3, 4, 14), placed("a", 4, 8, 10), placed("b", 9, 0, 24),
  ]
  expect room_during("a", ten, loads, stay(6, 20)) == Room { free: 3, at: hour(8) }
  expect room_during("a", ten, loads, stay(10, 20)) == Room { free: 5, at: hour(13) }
  expect room_during("a", ten, [], stay(6, 20)) == Room { free: 10, at: hour(6) }
}

test "a load that leaves makes room for one that arrives at the same moment" {
  loads = [placed("a", 10, 0, 6), placed("a", 10, 9, 12)]
  expect room_during("a", ten, loads, stay(6, 9)).free == 10
}

test "a busy stay has the room that counting each hour gives" (
  sketches: List<Sketch>,
  shift: Early,
) {
  // Twelve days of the same loads, each day with one fewer or one more than the last.
  var loads = List<Placement>()
  for day in 0..12 {
    for it in sketches[min((day + shift) % 3, sketches.size)..] {
      arrives = day * 8 + it.arrives
      loads.push(Placement { ..it.placement(), stay: stay(arrives, arrives + it.hours) })
    }
  }

  by_hour = List
    .filled_by(99, it => it + 1)
    .map(it => Room { free: free_at("a", ten, loads, hour(it)), at: hour(it) })
  expect room_during("a", ten, loads, stay(1, 100)) == by_hour.min_by(it => (it.free, it.at))
}

test "each hour goes by the length that the lane had then" {
  var lengths = copy ten
  lengths.change(4, hour(12))
  lengths.change(7, hour(15))
  expect [11, 12, 14, 15].map(it => lengths.at(hour(it))) == [10, 4, 4, 7]

  loads = [placed("a", 3, 0, 24)]
  expect room_during("a", lengths, loads, stay(6, 12)).free == 7
  expect room_during("a", lengths, loads, stay(6, 20)) == Room { free: 1, at: hour(12) }
}
