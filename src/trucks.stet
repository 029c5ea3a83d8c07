// What's done to a whole truck, from the floor's sheet.
import calls
import server/backend { Tx, User }
import ./state { State, Truck }

// Puts off the truck of the load that has this id. `shown` is that truck as the question named it.
// Returns how far the whole store's count of trolleys to pull aside has risen.
export mutation put_off(user: User, edit db: State, edit tx: Tx, id: Text, shown: Truck) -> Int {
  // This comes first, so that someone who has heard of the same delay is always told so.
  if db.find_load(user, id).placement.stay.leaves != shown.leaves {
    fail calls.invalid("This truck's time has already changed.")
  }

  pressed = db.load_to(:change, tx, id)
  if not pressed.is_for(shown.customer) {
    fail calls.invalid("Nothing was put off, since this load is now for {pressed.customer}.")
  }

  db.put_off_loads(db.truck_to_change(tx, shown), tx.user_id, tx.now)
}
