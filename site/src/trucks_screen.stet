// The floor's sheet for a day: each departure, and what to pull aside for it. It's made to print.
import icons { Icon }
import time { Date }
import ../../share/departures { Departure }
import ../../share/store_time { clock, day_of }
import ../../src/listing { ListedLoad }
import ./day_picker { DayHeading }
import ./hold_ups { departures_in }
import ./layout { Shell }
import ./load_parts { LoadName, trolleys }

view TrucksScreen(edit day: Date? = none) at "/trucks" in Shell {
  live plan = await Server.listing.day(@day)
  live trucks = departures_in(@plan)
  live going_out = @trucks.flat_map(it => it.leaving).sum(it => it.load.placement.trolleys)

  <title>"Trucks"</title>
  <DayHeading title="Trucks" day={@plan.day} today={day_of(@plan.now)} on.pick={@day = value}>
    <button on.click={Window.print()}><Icon name={icons.printer}/>"Print"</button>
  </DayHeading>
  if @trucks.is_empty() {
    <p class="empty">"No loads leave this day."</p>
    return
  }
  <p class="summary">
    "{trolleys(@going_out)} to go out, and {@trucks.sum(it => it.pulls)} to pull aside. Each list goes from the entrance inward, and what's pulled aside goes back as it stood."
  </p>
  <ol class="sheet">
    for truck in @trucks key (truck.at, truck.lane_id) {
      <TruckRow truck={truck} is_past={truck.at <= @plan.now}/>
    }
  </ol>
}

view TruckRow(truck: Departure<ListedLoad>, is_past: Bool) {
  <li class.past={is_past}>
    <time>{clock(truck.at)}</time>
    <strong class="lane-tag">{truck.leaving.first()?.lane else ""}</strong>
    <div class="going-out">
      for listed in truck.leaving key listed.load.id {
        <LoadName listed={listed}/>
        if not listed.note.is_blank() { <small>{listed.note}</small> }
      }
    </div>
    <div class="pulls">
      if truck.pulls == 0 {
        <span class="status success">"Straight out"</span>
      } else {
        <strong class="status danger">"Pull {truck.pulls} aside"</strong>
        for listed in truck.in_the_way key listed.load.id { <LoadName listed={listed}/> }
      }
    </div>
  </li>
}
