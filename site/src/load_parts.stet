// Small pieces that show a load, on any screen.
import calls
import icons { Icon }
import widgets/toasts
import ../../share/advice { Prospect }
import ../../share/occupant { Occupant }
import ../../src/listing { ListedLoad }
import ../../src/loads { ShownLoad }

pub fn trolleys(count: Int) -> Text { count.with_noun("trolley", "trolleys") }

pub fn occupant_of(listed: ListedLoad) -> Occupant {
  ShownLoad { id, placement, .. } = listed.load
  Occupant { id, placement, departure_at_entry: listed.departure_at_entry }
}

// A planner's name, with the color that their loads are drawn in.
pub view Planner(listed: ListedLoad) {
  <span class="planner planner-{listed.color}">{listed.planner}</span>
}

// Such as "Lidl × 3 Ann", with a link to the load.
pub view LoadName(listed: ListedLoad) {
  <span class="load-name">
    <a href="/loads/{listed.load.id}">{listed.load.customer}</a>
    " × {listed.load.placement.trolleys} "
    <Planner listed={listed}/>
  </span>
}

pub view Badges(listed: ListedLoad) {
  <span class="badges">
    if listed.trapped_behind > 0 {
      <span class="badge danger">"Trapped behind {listed.trapped_behind}"</span>
    }
    if listed.traps > 0 {
      <span class="badge warning">"Blocks {listed.traps.with_noun("load", "loads")}"</span>
    }
    if listed.trapped_behind == 0 and listed.traps == 0 {
      <span class="badge success">"Clear"</span>
    }
    if listed.load.is_locked {
      <span class="badge"><Icon name={icons.lock}/>"Locked"</span>
    }
  </span>
}

pub view ReplanNote(listed: ListedLoad) {
  replanned = listed.replanned else return

  <small class="replanned">
    "Replanned from lane {replanned.from_lane} by {replanned.manager}"
  </small>
}

// `saves` is negative if the screen shows that the move would make more work.
pub view MoveButton(load: ShownLoad, lane: Str, prospect: Prospect, saves: Int) {
  live decision = calls.deciding_on(load)

  <button
    class="small"
    aria-label="Move {load.customer} to lane {lane}"
    on.click={
      // The button has usually gone by the time that the move is saved.
      done = "{load.customer} is now in lane {lane}."
      await Server.loads.move(@decision.seen, prospect.lane_id, prospect.pulls.total(), saves)
      toasts.show(done, kind: :success)
    }
  >
    "Move to {lane}"
  </button>
}
