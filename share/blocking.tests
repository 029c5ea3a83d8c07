import ./placement { Sketch, hour, last_hour, placed }

test "a load blocks one that came before it and leaves before it" {
  back = placed("a", 3, 6, 12)
  expect blocks(placed("a", 1, 8, 15), back)
  expect not blocks(back, placed("a", 1, 8, 15))
  expect not blocks(placed("b", 1, 8, 15), back)
  expect not blocks(placed("a", 1, 8, 11), back)
  expect not blocks(placed("a", 1, 13, 15), back)
}

test "a tie blocks nobody" {
  other = each(placed("a", 1, 6, 15), placed("a", 1, 8, 12), placed("a", 1, 12, 15))
  expect not blocks(other, placed("a", 3, 6, 12))
  expect not blocks(placed("a", 3, 6, 12), other)
}

test "trolleys count again for each truck that they hold up, but once for loads that go together" {
  front = placed("a", 4, 8, 20)
  expect pulls_caused_by(front, [placed("a", 1, 5, 14), placed("a", 1, 6, 12)]).own == 8
  expect pulls_caused_by(front, [placed("a", 1, 5, 12), placed("a", 1, 6, 12)]).own == 4
  expect pulls_caused_by(placed("a", 1, 5, 12), [front]).others == 4
  expect pulls_caused_by(placed("a", 1, 5, 12), [front, placed("a", 1, 6, 12)]).others == 0
}

// Rolls the trolleys in and out of each lane, hour by hour, and counts those that are pulled aside.
// It knows nothing of `blocks`.
pub fn pulls_by_rolling(placements: [Placement]) -> Int {
  var pulled = 0
  for lane_id in Set.of(placements.map(it => it.lane_id)) {
    var lane = List<Placement>()  // From the back wall to the entrance.
    for now in List.filled_by(last_hour + 1, hour) {
      var aside = List<Placement>()
      while lane.any(it => it.stay.leaves == now) {
        front = lane.pop() else never
        if front.stay.leaves != now { aside.push(front) }
      }

      pulled += aside.sum(it => it.trolleys)
      lane.extend(aside.reversed())
      arriving = placements.filter(it => it.lane_id == lane_id and it.stay.arrives == now)
      lane.extend(arriving.sorted_by(it => it.stay.leaves).reversed())
    }
  }

  pulled
}

test "the count is what rolling the trolleys gives" (new: Sketch, sketches: List<Sketch>) {
  (load, others) = (new.placement(), sketches.map(it => it.placement()))
  expect pulls_caused_by(load, others).total()
    == pulls_by_rolling(others + [load]) - pulls_by_rolling(others)
}
