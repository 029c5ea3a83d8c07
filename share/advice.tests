import ./blocking { pulls_by_rolling }
import ./occupant { LoadSketch, occupants, unsaved }
import ./placement { hour, last_hour }

fn lane(lane_id: Str, spare: Int, pulls: Int) -> Prospect {
  Prospect { lane_id, spare, pulls: Pulls { own: pulls, others: 0 } }
}

test "the best lane has room, then the fewest pulls, then the least to spare" {
  expect best([lane("a", -1, 0), lane("b", 0, 4), lane("c", 9, 2), lane("d", 3, 2)])?.lane_id == "d"
  expect best([lane("a", -1, 0)]) is none
  expect best([]) is none
}

test "a lane that's only as good isn't suggested" {
  expect better_than(Pulls { own: 1, others: 1 }, [lane("a", 0, 2)]) is none
  expect better_than(Pulls { own: 2, others: 1 }, [lane("a", 0, 2)])?.lane_id == "a"
}

test "following a suggestion saves what it promises, and overfills nothing" (
  moving: LoadSketch,
  sketches: List<LoadSketch>,
) {
  (load, others) = (unsaved(moving), occupants(sketches))
  here = pulls_caused_by(load, others)
  prospects = ["a", "b"].map(lane_id => {
    prospect(load.in_lane(lane_id), Lengths { current: 12 }, others)
  })

  better = better_than(here, prospects) else return
  after = others + [load.in_lane(better.lane_id)]
  expect pulls_by_rolling(others + [load]) - pulls_by_rolling(after)
    == here.total() - better.pulls.total()
  for now in List.filled_by(last_hour, hour).filter(it => load.placement.stay.includes(it)) {
    expect after.sum(it => it.placement.places_in(better.lane_id, now)) <= 12
  }
}
