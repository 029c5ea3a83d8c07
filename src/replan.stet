// Replanning a whole day, which is for floor managers.
import calls
import server/backend { Staff, Tx }
import ./state { Move, State }

// How far the whole store's count of trolleys to pull aside falls.
pub type Saving = Int where it >= 1

// Makes all of the moves, or none. The plan may have changed since they were shown.
export mutation apply(
  _staff: Staff,
  edit db: State,
  edit tx: Tx,
  moves: List<Move>,
  shown_saving: Saving,
) {
  if db.make_moves(moves, tx.user_id, tx.now) < shown_saving { fail state.plan_has_changed() }
}
