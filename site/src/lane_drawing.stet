// One lane as it stands at some moment, seen from above. Its entrance is on the left, at the aisle.
import icons { Icon }
import ../../share/blocking { blocks, depth_order }
import ../../share/store_time { day_and_clock, day_of, seen_from }
import ../../src/listing { DrawnLane, ListedLoad }
import ./load_parts { occupant_of, trolleys }

// The loads in a lane, from its entrance to its back wall.
pub fn standing_in(lane_id: Str, loads: [ListedLoad], moment: Moment) -> List<ListedLoad> {
  loads
    .filter(it => it.load.placement.places_in(lane_id, moment) > 0)
    .sorted_by(it => depth_order(occupant_of(it)))
    .reversed()
}

// `scale` is the number of places that fill the width, so that lanes can be drawn to one scale.
pub view LaneDrawing(lane: DrawnLane, loads: [ListedLoad], moment: Moment, scale: Int) {
  live length = lane.lengths.at(moment)
  live standing = standing_in(lane.id, loads, moment)
  live taken = @standing.sum(it => it.load.placement.trolleys)

  <div class="lane" role="group" aria-label="Lane {lane.name}">
    <strong class="lane-tag">{lane.name}</strong>
    <span class="taken">"{@taken}/{@length}"</span>
    <div class="track">
      if @length == 0 {
        <span class="muted">"Closed"</span>
      } else {
        <div class="places" style.--length="{@length}" style.--scale="{max(scale, @length)}">
          for _ in @taken..@length { <i class="free"></i> }
          for listed in @standing key listed.load.id {
            traps = @standing.count(it => blocks(occupant_of(listed), occupant_of(it)))
            <LoadDrawing listed={listed} traps={traps} moment={moment}/>
          }
        </div>
      }
    </div>
  </div>
}

// `traps` counts only the loads that are still behind it.
view LoadDrawing(listed: ListedLoad, traps: Int, moment: Moment) {
  live placement = listed.load.placement

  <a
    class="load planner-{listed.color}"
    class.trapped={listed.trapped_behind > 0}
    class.blocking={traps > 0}
    href="/loads/{listed.load.id}"
    style.--trolleys="{@placement.trolleys}"
    aria-label={description(listed, traps)}
    data-tip={description(listed, traps)}
  >
    <span class="trolleys">
      for _ in 0..@placement.trolleys { <i></i> }
    </span>
    <b>
      if listed.trapped_behind > 0 { <Icon name={icons.triangle_alert}/> }
      if listed.load.is_locked { <Icon name={icons.lock}/> }
      {listed.load.customer}
    </b>
    <small>"{seen_from(day_of(moment), @placement.stay.leaves)} · {listed.planner}"</small>
  </a>
}

fn description(listed: ListedLoad, traps: Int) -> Text {
  placement = listed.load.placement
  var text = "{listed.load.customer}, {trolleys(placement.trolleys)} of {listed.planner}'s."
  text += " Leaves {day_and_clock(placement.stay.leaves)}."
  if listed.trapped_behind > 0 { text += " Trapped behind {trolleys(listed.trapped_behind)}." }
  if traps > 0 { text += " Blocks {traps.with_noun("load", "loads")}." }
  if listed.load.is_locked { text += " Locked." }
  text
}
