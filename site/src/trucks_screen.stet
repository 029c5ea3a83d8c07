// The floor's sheet for a day: where each arrival goes, and what to pull aside for each departure.
// It's made to print.
import icons { Icon }
import time { Date }
import widgets/dialog
import widgets/toasts
import ../../share/blocking { depth_order }
import ../../share/departures { Departure }
import ../../share/store_time { clock, day_of, whole_day }
import ../../src/listing { DayPlan, ListedLoad }
import ../../src/loads { ShownLoad }
import ../../src/state { Truck }
import ../../src/trucks
import ./day_picker { DayHeading }
import ./hold_ups { departures_in }
import ./layout { Shell }
import ./load_parts { LoadName, occupant_of, trolleys }

type Job = departure(Departure<ListedLoad>) | arrival(ListedLoad)

fn Job.at(self) -> Moment {
  match self {
    :departure(departure) => departure.at
    :arrival(listed) => listed.load.placement.stay.arrives
  }
}

// Lane by lane, in the order to roll them in.
fn arrivals_in(plan: DayPlan) -> List<ListedLoad> {
  hours = whole_day(plan.day)
  plan.loads
    .filter(it => hours.includes(it.load.placement.stay.arrives))
    .sorted_by(it => (it.load.placement.lane_id, depth_order(occupant_of(it))))
}

// The sort is stable, so a minute's departures come first, and free their places for its arrivals.
fn jobs_in_order(departures: [Departure<ListedLoad>], arrivals: [ListedLoad]) -> List<Job> {
  (departures.map(it => Job.departure(it)) + arrivals.map(it => Job.arrival(it))).sorted_by(
    it => it.at()
  )
}

view TrucksScreen(edit day: Date? = none) at "/trucks" in Shell {
  // The load whose truck is being asked about, as it was when its button was pressed.
  var late: ShownLoad? = none

  live plan = await Server.listing.day(@day)
  live departures = departures_in(@plan)
  live arrivals = arrivals_in(@plan)
  live jobs = jobs_in_order(@departures, @arrivals)
  live coming_in = @arrivals.sum(it => it.load.placement.trolleys)
  live going_out = @departures.flat_map(it => it.leaving).sum(it => it.load.placement.trolleys)

  <title>"Trucks"</title>
  <DayHeading title="Trucks" day={@plan.day} today={day_of(@plan.now)} on.pick={@day = value}>
    <button on.click={Window.print()}><Icon name={icons.printer}/>"Print"</button>
  </DayHeading>
  if @late is some(load) {
    <PutOffQuestion load={load} on.close={@late = none}/>
  }
  if @jobs.is_empty() {
    <p class="empty">"No loads arrive or leave this day."</p>
    return
  }
  <p class="summary">
    "{trolleys(@coming_in)} to come in, {trolleys(@going_out)} to go out, and {@departures.sum(it => it.pulls)} to pull aside. Roll arrivals in from the top of the sheet down. A departure's lists go from the entrance inward, and what's pulled aside goes back as it stood."
  </p>
  <ol class="sheet" tabindex="-1">
    for i, job in @jobs key i {
      is_past = job.at() <= @plan.now
      match job {
        :departure(departure) => <DepartureRow
          departure={departure}
          is_past={is_past}
          on.late={@late = value}
        />
        :arrival(listed) => <ArrivalRow listed={listed} is_past={is_past}/>
      }
    }
  </ol>
}

view ArrivalRow(listed: ListedLoad, is_past: Bool) {
  <li class="arrival" class.past={is_past}>
    <time>{clock(listed.load.placement.stay.arrives)}</time>
    <span class="direction"><Icon name={icons.arrow_right_to_line}/>"In"</span>
    <strong class="lane-tag">{listed.lane}</strong>
    <div class="coming-in"><LoadName listed={listed}/></div>
    <span class="roll-in">"Roll into {listed.lane}"</span>
  </li>
}

view DepartureRow(departure: Departure<ListedLoad>, is_past: Bool, on.late: ShownLoad) {
  <li class="departure" class.past={is_past}>
    <time>{clock(departure.at)}</time>
    <span class="direction"><Icon name={icons.truck}/>"Out"</span>
    <strong class="lane-tag">{departure.leaving.first()?.lane else ""}</strong>
    <div class="going-out">
      for listed in departure.leaving key listed.load.id {
        <div class="leaving">
          <LoadName listed={listed}/>
          if listed.may_change {
            <button
              class="small late"
              aria-label="30 min late: {listed.load.customer} in lane {listed.lane}"
              on.click={on.late(listed.load)}
            >
              "30 min late"
            </button>
          }
        </div>
        if not listed.note.is_blank() { <small>{listed.note}</small> }
      }
    </div>
    <div class="pulls">
      if departure.pulls == 0 {
        <span class="status success">"Straight out"</span>
      } else {
        <strong class="status danger">"Pull {departure.pulls} aside"</strong>
        for listed in departure.in_the_way key listed.load.id { <LoadName listed={listed}/> }
      }
    </div>
  </li>
}

// `dialog.confirm` would withdraw the question whenever someone else's change moved the pressed
// row.
view PutOffQuestion(load: ShownLoad, on.close) {
  live customer = Text(load.customer.trim())
  live stay = load.placement.stay
  live later = clock(@stay.put_off().leaves)

  fn put_off() {
    (truck, done) =
      (Truck { customer: @customer, leaves: @stay.leaves }, "{@customer} now leaves at {@later}.")
    on.close()
    rise = await Server.trucks.put_off(load.id, truck)
    if rise > 0 {
      more = rise.with_noun("more trolley", "more trolleys")
      toasts.show("{done} That means {more} to pull aside.", kind: :warning, duration: 10s)
    } else {
      toasts.show(done, kind: :success)
    }
  }

  <dialog.AlertDialog aria-labelledby="put-off-question" on.close={on.close()}>
    <h2 id="put-off-question">"Put off {@customer} from {clock(@stay.leaves)} to {@later}?"</h2>
    <footer>
      <button on.click={on.close()}>"No"</button>
      <button class="primary" autofocus on.click={await put_off()}>"Yes"</button>
    </footer>
  </dialog.AlertDialog>
}
