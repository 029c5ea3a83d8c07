// What's done to a whole truck, from the floor's sheet.
import calls
import server/backend { Tx, User }
import ../share/pull_count { total_pulls }
import ./state { State, Truck }

// Puts off the truck of the load that has this id. `shown` is that truck as the question named it.
// Returns how far the whole store's count of trolleys to pull aside has risen.
export mutation put_off(user: User, edit db: State, edit tx: Tx, id: Text, shown: Truck) -> Int {
  // It's the pressed load's truck, and has the time that was asked about.
  claim if succeeds { (old db).load_row(id) is some(load) and shown.takes(load) }

  // All of that truck's loads are put off, and no other load changes.
  claim if succeeds {
    every other: Text {
      if (old db).load_row(other) is some(was) and shown.takes(was) {
        db.load_row(other) is some(load) and load.is_put_off(was, tx.user_id, tx.now)
      } else {
        db.load_row(other) == (old db).load_row(other)
      }
    }
  }

  claim if succeeds {
    result == total_pulls(db.occupants()) - total_pulls((old db).occupants())
  }

  // Whatever is sent, the plan gives away no place that it had kept for a load.
  claim if succeeds {
    every other: Text {
      if (old db).load_row(other)?.placement is some(was) {
        db.load_row(other)?.placement is some(placement) and every moment: Moment {
          placement.places_in(was.lane_id, moment) >= was.places_in(was.lane_id, moment)
        }
      }
    }
  }

  // This comes first, so that someone who has heard of the same delay is always told so.
  if db.find_load(user, id).placement.stay.leaves != shown.leaves {
    fail calls.invalid("This truck's time has already changed.")
  }

  pressed = db.load_to(:change, tx, id)
  if not pressed.is_for(shown.customer) {
    fail calls.invalid("Nothing was put off, since this load is now for {pressed.customer}.")
  }

  db.put_off_loads(db.truck_to_change(tx, shown), tx.user_id, tx.now)
}
