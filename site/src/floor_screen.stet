// The first screen: the store as it stands at any hour of any day.
import icons { Icon }
import time { Date }
import ../../share/store_time { WallTime, day_of, wall_time, whole_day }
import ../../src/account
import ../../src/listing { DayPlan }
import ./day_picker { DayHeading }
import ./hold_ups { DayFigures, HoldUps, departures_in }
import ./hour_slider { HourSlider, minutes_between }
import ./lane_drawing { LaneDrawing }
import ./layout { Shell }
import ./load_parts { Planner }

// `minute` counts from midnight. Without it, the drawing follows the clock.
view FloorScreen(edit day: Date? = none, edit minute: Int? = none) at "/" in Shell {
  live plan = await Server.listing.day(@day)
  live is_manager = await Server.account.is_staff()
  live moment = chosen_moment(@plan, @minute)
  live span = whole_day(@plan.day)
  live departures = departures_in(@plan)

  // Its loads have gone at the minute itself, so this shows the one before, which may be
  // yesterday's.
  fn show_departure(at: Moment) {
    shown_day = day_of(at - 1m)
    if shown_day != @plan.day { @day = shown_day }
    @minute = minutes_between(whole_day(shown_day).arrives, at - 1m)
  }

  <title>"Floor"</title>
  <DayHeading title="Floor" day={@plan.day} today={day_of(@plan.now)} on.pick={@day = value}>
    if @is_manager {
      <a class="button" href="/replan/{@plan.day}"><Icon name={icons.shuffle}/>"Replan this day"</a>
    }
    <a class="button primary" href="/new-load?day={@plan.day}">
      <Icon name={icons.plus}/>"New load"
    </a>
  </DayHeading>
  if @plan.lanes.is_empty() {
    <div class="empty">
      <p>"The store has no lanes yet. The floor manager adds them, with their lengths."</p>
      <a href="/lanes">"Go to the lanes"</a>
    </div>
  } else {
    <DayFigures plan={@plan} departures={@departures} moment={@moment}/>
    <div class="floor-and-hold-ups">
      <section class="card stack floor" aria-label="The store">
        <HourSlider
          span={@span}
          moment={@moment}
          is_now={@moment == @plan.now}
          departures={@departures}
          on.slide={@minute = value}
          on.show={show_departure(value)}
          on.now={
            @day = none
            @minute = none
          }
        />
        <Floor plan={@plan} moment={@moment}/>
      </section>
      <HoldUps departures={@departures} now={@plan.now} on.show={show_departure(value)}/>
    </div>
  }
}

// On another day than today, it starts at the same time of day as it is now, or at midnight if that
// day skips it.
fn chosen_moment(plan: DayPlan, minute: Int?) -> Moment {
  span = whole_day(plan.day)
  match minute {
    some(minutes) => min(max(span.arrives + 1m * minutes, span.arrives), span.leaves - 1m)
    none => WallTime { ..wall_time(plan.now), day: plan.day }.moment() else span.arrives
  }
}

view Floor(plan: DayPlan, moment: Moment) {
  // A store of short lanes isn't stretched over the whole screen.
  live scale = max(8, plan.lanes.map(lane => lane.lengths.at(moment)).max() else 0)
  live longest_name = plan.lanes.map(lane => lane.name.char_count()).max() else 0
  live planners = Map.of(plan.loads, it => ((it.planner, it.color), it)).values()

  <div class="lanes" style.--tag-width="max(2rem, {@longest_name + 2}ch)">
    <div class="ends" aria-hidden="true">
      <span><Icon name={icons.truck}/>"Entrance"</span>
      <span>"Back wall"</span>
    </div>
    for lane in plan.lanes {
      <LaneDrawing lane={lane} loads={plan.loads} moment={moment} scale={@scale}/>
    }
  </div>
  <div class="row legend">
    for listed in @planners.sorted_by(it => it.color) key listed.load.id {
      <Planner listed={listed}/>
    }
    <span class="end"><i class="key-trapped"></i>"Trapped when its truck comes"</span>
    <span><i class="key-blocking"></i>"Will be pulled aside"</span>
  </div>
}
