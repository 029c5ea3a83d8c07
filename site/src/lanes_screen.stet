// The lanes and their lengths. Everyone can look, and a floor manager can change them.
import calls
import editing { Draft }
import widgets/dialog
import ../../src/account
import ../../src/lanes { ListedLane }
import ./layout { Field, Shell }

view LanesScreen() at "/lanes" in Shell {
  live all_lanes = await Server.lanes.list()
  live is_manager = await Server.account.is_staff()

  <title>"Lanes"</title>
  <header>
    <hgroup>
      <h1>"Lanes"</h1>
      <p>"A lane's length is the number of trolleys that fit in it, one behind another."</p>
    </hgroup>
  </header>
  if @is_manager { <NewLaneForm/> }
  if @all_lanes.is_empty() {
    <p class="empty">"There are no lanes yet."</p>
  }
  <ul class="list" tabindex="-1">
    for lane in @all_lanes { <LaneRow lane={lane} may_change={@is_manager}/> }
  </ul>
}

view NewLaneForm() {
  <form
    class="card row lane-form"
    aria-label="New lane"
    on.submit={
      _ = await Server.lanes.add(form)
      form.reset()
      Window.focus("new-lane-name")
    }
  >
    <Field label="Name" id="new-lane-name" name="name" required autocomplete="off"/>
    <Field label="Length" name="length" inputmode="numeric" required autocomplete="off"/>
    <button class="primary">"Add lane"</button>
  </form>
}

view LaneRow(lane: ListedLane, may_change: Bool) {
  live name = lane.details.name
  live length = lane.details.length
  live decision = calls.deciding_on(lane.details)
  var is_editing = false

  <li tabindex="-1">
    if @is_editing {
      <LaneEditor lane={lane} on.close={@is_editing = false}/>
    } else {
      <strong class="lane-name">{@name}</strong>
      <span class="lane-length">
        if @length == 0 { "Closed" } else { {@length.with_noun("trolley", "trolleys")} }
      </span>
      <span class="lane-places wide-only" aria-hidden="true">
        for _ in 0..@length { <i></i> }
      </span>
      if may_change and not lane.has_loads {
        <button
          class="ghost small"
          aria-label="Remove lane {@name}"
          on.click={
            if await dialog.confirm(
              "Remove lane {@name}?",
              accept: "Remove",
              is_destructive: true,
            ) {
              await Server.lanes.remove(lane.id, @decision.seen)
            }
          }
        >
          "Remove"
        </button>
      }
      if may_change {
        <button class="small" aria-label="Change lane {@name}" on.click={@is_editing = true}>
          "Change"
        </button>
      }
    }
  </li>
}

view LaneEditor(lane: ListedLane, on.close) {
  var draft = Draft.of(lane.details)

  <form
    class="row lane-form"
    edits={edit @draft}
    key={lane.id}
    on.submit={
      await Server.lanes.update(lane.id, form)
      on.close()
    }
  >
    <Field label="New name" value={edit @draft.name} required autocomplete="off"/>
    <Field label="New length" value={edit @draft.length} inputmode="numeric" required autofocus/>
    <button class="primary">"Save"</button>
    <button type="button" on.click={on.close()}>"Cancel"</button>
    <p class="muted hint">"A new length counts from now. A length of 0 closes the lane."</p>
  </form>
}
