// The day's figures, and the departures that will have to wait while trolleys are pulled aside.
import icons { Icon }
import ../../share/departures { Departure, departures }
import ../../share/store_time { clock, whole_day }
import ../../src/listing { DayPlan, ListedLoad }
import ./load_parts { LoadName, MoveButton, occupant_of, trolleys }

pub fn departures_in(plan: DayPlan) -> List<Departure<ListedLoad>> {
  departures(plan.loads, occupant_of, whole_day(plan.day))
}

pub view DayFigures(plan: DayPlan, departures: [Departure<ListedLoad>], moment: Moment) {
  live inside = plan.loads.map(it => it.load.placement).filter(it => it.stay.includes(moment))
  live leaving = departures.flat_map(it => it.leaving)
  live trapped = @leaving.filter(it => it.trapped_behind > 0)
  live my_pulls = departures.flat_map(it => it.in_the_way).filter(it => it.is_mine)

  <dl class="stats">
    <div>
      <dt>"In the store at {clock(moment)}"</dt>
      <dd>{trolleys(@inside.sum(it => it.trolleys))}</dd>
      <dd>"in {plan.lanes.sum(lane => lane.lengths.at(moment)).with_noun("place", "places")}"</dd>
    </div>
    <div>
      <dt>"To pull aside this day"</dt>
      <dd class.danger={not @trapped.is_empty()}>{trolleys(departures.sum(it => it.pulls))}</dd>
      <dd>"{@my_pulls.sum(it => it.load.placement.trolleys)} of them yours"</dd>
    </div>
    <div>
      <dt>"Trapped this day"</dt>
      <dd>"{@trapped.size} of {@leaving.size.with_noun("load", "loads")}"</dd>
      <dd>"{@trapped.count(it => it.is_mine)} of them yours"</dd>
    </div>
  </dl>
}

// `on.show` is given the time of a departure that the person wants to see on the floor.
pub view HoldUps(departures: [Departure<ListedLoad>], now: Moment, on.show: Moment) {
  live held_up = departures.filter(it => it.pulls > 0)

  <aside class="stack" aria-label="Trucks held up" tabindex="-1">
    <h2>"Trucks held up"</h2>
    if @held_up.is_empty() {
      <p class="empty">
        <Icon name={icons.circle_check}/><span>"No truck has to wait this day."</span>
      </p>
    }

    // Those that can still be helped come first.
    for departure in @held_up.sorted_by(it => it.at <= now) key (departure.at, departure.lane_id) {
      <HoldUp departure={departure} is_past={departure.at <= now} on.show={on.show(departure.at)}/>
    }
  </aside>
}

view HoldUp(departure: Departure<ListedLoad>, is_past: Bool, on.show) {
  live trapped = departure.leaving.filter(it => it.trapped_behind > 0)
  live title = "{clock(departure.at)} · lane {departure.leaving.first()?.lane else ""}"

  // Of the moves that would help, it offers one that this person can make, if there is one.
  live to_move = (departure.in_the_way + @trapped)
    .filter(it => it.suggestion is not none)
    .max_by(it => (it.may_change, it.suggestion?.saves else 0))

  <article class="card hold-up" class.past={is_past}>
    <div class="row">
      <button class="link" aria-label="Show {@title}" on.click={on.show()}>{@title}</button>
      <span class="badge end" class.danger={not is_past}>"{departure.pulls} to pull aside"</span>
    </div>
    <dl>
      <dt>"Trapped"</dt>
      <dd class="trapped-loads">
        for listed in @trapped key listed.load.id { <LoadName listed={listed}/> }
      </dd>
      <dt>"In the way"</dt>
      <dd class="blocking-loads">
        for listed in departure.in_the_way key listed.load.id { <LoadName listed={listed}/> }
      </dd>
    </dl>
    if @to_move is some(listed) and listed.suggestion is some(better) {
      <div class="row advice">
        <Icon name={icons.lightbulb}/>
        <p>"{listed.load.customer} in lane {better.lane} would save {better.saves}."</p>
        if listed.may_change {
          <MoveButton
            key={listed.load.id}
            load={listed.load}
            lane={better.lane}
            prospect={better.prospect}
            saves={better.saves}
          />
        } else {
          <span class="muted">"Ask {listed.planner}"</span>
        }
      </div>
    }
  </article>
}
