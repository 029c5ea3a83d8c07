// The screens on which a planner enters a load or changes one. Each lane's verdict follows their
// typing.
import calls
import editing { Draft }
import router
import time { Date }
import widgets/toasts
import ../../share/advice
import ../../share/lane_change { MoveRefusal, move_refusal }
import ../../share/placement { Stay, Trolleys }
import ../../share/store_time { TimeEntry, WallTime, day_of, wall_time }
import ../../src/loads { LoadDetails }
import ./layout { Field, Shell }
import ./offers { OfferSummary }
import ./time_fields { TimeFields }

view NewLoadScreen(day: Date? = none) at "/new-load" in Shell {
  live now = await Server.loads.current_minute()
  var today = day_of(@now)
  var draft = Draft<LoadDetails>.blank().preset((edit new) => {
    just_the_day = TimeEntry { day: "{day else @today}" }.text()
    editing.enter(edit new.arrives, just_the_day)
    editing.enter(edit new.leaves, just_the_day)
  })

  <title>"New load"</title>
  <h1>"New load"</h1>
  <form
    class="load-form"
    edits={edit @draft}
    key={1}
    on.submit={
      id = await Server.loads.add(form)
      form.reset()
      toasts.show("The load is in the plan.", kind: :success)
      router.replace("/loads/{id}")
    }
  >
    <LoadFields draft={edit @draft} id=""/>
    <footer>
      <button class="primary">"Add to the plan"</button>
      <button
        type="button"
        on.click={
          form.reset()
          router.return_to("/")
        }
      >
        "Cancel"
      </button>
    </footer>
  </form>
}

view EditLoadScreen(id: Text) at "/loads/{id}/edit" in Shell {
  live saved = await Server.loads.details(id)
  live now = await Server.loads.current_minute()
  var draft = Draft.of(@saved)
  live has_rolled_in = @saved.arrives.moment() is some(arrival) and arrival <= @now
  live only_lane = only_lane_for(@saved, @draft.arrives.value(), @now)

  <title>"Change {@saved.customer}"</title>
  <h1>"Change {@saved.customer}"</h1>
  <form
    class="load-form"
    edits={edit @draft}
    key={id}
    on.submit={
      await Server.loads.update(id, form)
      router.return_to("/loads/{id}")
    }
  >
    if @has_rolled_in {
      <div class="alert rolled-in">
        <p>
          "These trolleys have already rolled in. Enter a move to another lane when it happens, or afterwards. Putting off their arrival in the same lane means that they haven't come yet."
        </p>
        <button
          type="button"
          class="small"
          on.click={
            // On a bad line `now` falls behind, so this asks again, and then has it catch up.
            minute = await Server.loads.current_minute()
            @draft.arrives.set(wall_time(minute))
            Server.refresh()
          }
        >
          "They move now"
        </button>
      </div>
    }
    <LoadFields draft={edit @draft} id={id} saved={@saved} only_lane={@only_lane}/>
    <footer>
      <button class="primary">"Save"</button>
      <button type="button" on.click={router.return_to("/loads/{id}")}>"Cancel"</button>
    </footer>
  </form>
}

// The lane that a load can't leave with the arrival that's typed, and why.
data OnlyLane { id: Text, refusal: MoveRefusal }

fn only_lane_for(saved: LoadDetails, arrival: WallTime?, now: Moment) -> OnlyLane? {
  (was, wanted) = (try saved.arrives.moment(), try (try arrival).moment())
  OnlyLane { id: saved.lane_id, refusal: try move_refusal(was, wanted, now) }
}

table refusal_title(refusal: MoveRefusal) -> Str {
  :for_later           => "No move for later"
  :needs_later_arrival => "Needs the time of the move"
}

view LoadFields(
  edit draft: Draft<LoadDetails>,
  id: Str,
  saved: LoadDetails? = none,
  only_lane: OnlyLane? = none,
) {
  live stay = stay_between(@draft.arrives.value(), @draft.leaves.value())

  <div class="stack">
    <Field label="Customer" value={edit @draft.customer} required autofocus/>
    <Field
      label="Trolleys"
      value={edit @draft.trolleys}
      inputmode="numeric"
      required
      autocomplete="off"
    />
    <TimeFields verb="Arrives" name="arrives" draft={edit @draft.arrives} saved={saved?.arrives}/>
    <TimeFields verb="Leaves" name="leaves" draft={edit @draft.leaves} saved={saved?.leaves}/>
    <div>
      <label>"Note for the floor" <textarea value={edit @draft.note}></textarea></label>
    </div>
  </div>
  <fieldset name="lane_id" class="lane-choice">
    <legend>"Lane"</legend>
    if @draft.trolleys.value() is some(count) and @stay is some(stay) {
      <LaneChoices
        lane_id={edit @draft.lane_id}
        id={id}
        count={count}
        stay={stay}
        only_lane={only_lane}
      />
    } else {
      <p class="empty">
        "Enter the trolleys, an arrival and a later departure, and you'll see what each lane would mean."
      </p>
    }
  </fieldset>
}

fn stay_between(arrival: WallTime?, departure: WallTime?) -> Stay? {
  (arrives, leaves) = (try (try arrival).moment(), try (try departure).moment())
  if arrives < leaves { Stay { arrives, leaves } } else { none }
}

view LaneChoices(
  edit lane_id: Draft<Text>,
  id: Str,
  count: Trolleys,
  stay: Stay,
  only_lane: OnlyLane?,
) {
  live latest = Server.loads.offers(id, count, stay)
  live kept = calls.keep_previous(@latest)

  offers = @kept.value else return
  best = advice.best(offers.map(it => it.prospect))

  if offers.is_empty() {
    <p class="alert warning">"There are no lanes yet. The floor manager has to add them first."</p>
  } else if best is none {
    <p class="alert warning">
      "No lane has room for all of these trolleys. Try other times, or enter them as two smaller loads."
    </p>
  }
  for offer in offers key offer.prospect.lane_id {
    refusal = if only_lane?.id == offer.prospect.lane_id { none } else { only_lane?.refusal }
    <label class="offer" class.full={refusal is not none or not offer.prospect.fits()}>
      <input
        type="radio"
        name="lane_id"
        aria-label="Lane {offer.lane}"
        value={offer.prospect.lane_id}
        checked={edit @lane_id}
        required
      />
      if refusal is some(reason) {
        <strong class="lane-tag">{offer.lane}</strong>
        <span class="verdict muted">{refusal_title(reason)}</span>
      } else {
        <OfferSummary offer={offer} is_best={only_lane is none and best == offer.prospect}/>
      }
    </label>
  }
}
