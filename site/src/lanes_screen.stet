// The lanes and their lengths. Everyone can look, and a floor manager can change them.
import ../../src/account
import ../../src/lanes { ListedLane }
import ./layout { Field, Shell }

// The floor plan will take this address.
view Home() at "/" in Shell { <h1>"Cold store"</h1> }

view LanesScreen() at "/lanes" in Shell {
  live all_lanes = await Server.lanes.list()
  live is_manager = await Server.account.is_staff()

  <title>"Lanes"</title>
  <header>
    <hgroup>
      <h1>"Lanes"</h1>
      <p>"A lane's length is the number of trolleys that fit in it, one behind another."</p>
    </hgroup>
  </header>
  if @is_manager { <NewLaneForm/> }
  if @all_lanes.is_empty() {
    <p class="empty">"There are no lanes yet."</p>
  }
  <ul class="list" tabindex="-1">
    for lane in @all_lanes { <LaneRow lane={lane}/> }
  </ul>
}

view NewLaneForm() {
  <form
    class="card row lane-form"
    aria-label="New lane"
    on.submit={
      _ = await Server.lanes.add(form)
      form.reset()
      Window.focus("new-lane-name")
    }
  >
    <Field label="Name" id="new-lane-name" name="name" required autocomplete="off"/>
    <Field label="Length" name="length" inputmode="numeric" required autocomplete="off"/>
    <button class="primary">"Add lane"</button>
  </form>
}

view LaneRow(lane: ListedLane) {
  live length = lane.details.length

  <li tabindex="-1">
    <strong class="lane-name">{lane.details.name}</strong>
    <span class="lane-length">
      if @length == 0 { "Closed" } else { {@length.with_noun("trolley", "trolleys")} }
    </span>
    <div class="lane-places" aria-hidden="true">
      for _ in 0..@length { <i></i> }
    </div>
  </li>
}
