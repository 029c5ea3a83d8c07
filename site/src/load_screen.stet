// One load: who is in its way, whose way it's in, and what each other lane would mean.
import calls
import icons { Icon }
import router
import widgets/dialog
import widgets/relative_time { RelativeTime }
import widgets/toasts
import ../../share/advice
import ../../share/blocking { blocks }
import ../../share/store_time { day_and_clock }
import ../../src/listing { ListedLoad, LoadPage }
import ../../src/state { ChangeKind }
import ./lane_drawing { LaneDrawing, standing_in }
import ./layout { Shell }
import ./load_parts { Badges, LoadName, MoveButton, Planner, ReplanNote, occupant_of }
import ./offers { OfferSummary }
import ../../src/loads

table change_title(kind: ChangeKind) -> Str {
  :entered  => "Entered"
  :changed  => "Last changed"
  :moved    => "Last moved"
  :locked   => "Locked"
  :unlocked => "Unlocked"
}

view LoadScreen(id: Text) at "/loads/{id}" in Shell {
  live page = await Server.listing.one(id)
  live listed = @page.listed
  live placement = @listed.load.placement

  <title>{@listed.load.customer}</title>
  <header>
    <hgroup>
      <h1>{@listed.load.customer}</h1>
      <p class="row">
        <Planner listed={@listed}/>
        <Badges listed={@listed}/>
        <ReplanNote listed={@listed}/>
      </p>
    </hgroup>
    <LoadButtons page={@page}/>
  </header>
  if @page.refusal is some(reason) { <p class="alert">{reason}</p> }
  <dl class="stats">
    <div><dt>"Trolleys"</dt><dd>"{@placement.trolleys}"</dd></div>
    <div><dt>"Lane"</dt><dd>{@listed.lane}</dd></div>
    <div><dt>"Arrives"</dt><dd>{day_and_clock(@placement.stay.arrives)}</dd></div>
    <div><dt>"Leaves"</dt><dd>{day_and_clock(@placement.stay.leaves)}</dd></div>
  </dl>
  if not @listed.note.is_blank() {
    <p class="note"><Icon name={icons.sticky_note}/>{@listed.note}</p>
  }
  <div class="columns">
    <WayOut page={@page}/>
    <OtherLanes page={@page}/>
  </div>
  <p class="muted last-change">
    "{change_title(@page.last_change)} by {@page.changed_by}, "
    <RelativeTime at={@page.changed_at} is_past={true}/>
  </p>
}

view LoadButtons(page: LoadPage) {
  live load = page.listed.load
  live decision = calls.deciding_on(@load)

  action remove() {
    skip if running

    customer = copy @load.customer
    if await dialog.confirm(
      "Remove {customer} from the plan?",
      accept: "Remove it",
      is_destructive: true,
    ) {
      await Server.loads.remove(@decision.seen)
      toasts.show("{customer} has been removed.")
      router.replace("/loads")
    }
  }

  <div class="row">
    if page.may_lock {
      <button on.click={await Server.loads.set_locked(@decision.seen, not @load.is_locked)}>
        if @load.is_locked {
          <Icon name={icons.lock_open}/>"Unlock"
        } else {
          <Icon name={icons.lock}/>"Lock"
        }
      </button>
    }
    if page.listed.may_change {
      <button on.click={remove()}><Icon name={icons.trash}/>"Remove"</button>
      <a class="button primary" href="/loads/{@load.id}/edit">
        <Icon name={icons.pencil}/>"Change"
      </a>
    }
  </div>
}

view WayOut(page: LoadPage) {
  live load = occupant_of(page.listed)
  live in_the_way = standing_in(page.lane.id, page.in_lane, @load.placement.stay.leaves - 1m)
    .filter(it => blocks(occupant_of(it), @load))
  live held_up = page.in_lane.filter(it => blocks(@load, occupant_of(it)))

  <section class="stack">
    <h2>"When its truck comes"</h2>
    <LaneBefore page={page} leaves={@load.placement.stay.leaves}/>
    if @in_the_way.is_empty() {
      <p>"Nothing is in its way."</p>
    } else {
      <p>"These have to be pulled aside first:"</p>
      <Neighbors loads={@in_the_way} class="in-the-way"/>
    }
    if @held_up.map(it => it.load.placement.stay.leaves).min() is some(first_pulled) {
      <h2>"When it's first in the way"</h2>
      <LaneBefore page={page} leaves={first_pulled}/>
      <p>"It has to be pulled aside for these:"</p>
      <Neighbors loads={@held_up} class="held-up"/>
    }
  </section>
}

// The load's lane in the minute before a load leaves it.
view LaneBefore(page: LoadPage, leaves: Moment) {
  live moment = leaves - 1m

  <div class="drawing">
    <LaneDrawing
      lane={page.lane}
      loads={page.in_lane}
      moment={@moment}
      scale={page.lane.lengths.at(@moment)}
    />
  </div>
}

view Neighbors(loads: [ListedLoad], ...ul) {
  <ul class="list" ...>
    for listed in loads key listed.load.id {
      <li>
        <LoadName listed={listed}/>
        <span class="muted end">"leaves {day_and_clock(listed.load.placement.stay.leaves)}"</span>
      </li>
    }
  </ul>
}

view OtherLanes(page: LoadPage) {
  live load = page.listed.load
  live best_first = page.offers.sorted_by(it => it.prospect.rank())
  live pulls_here = (page.offers.first_where(it => it.prospect.lane_id == page.lane.id)
    else panic("every lane is offered")).prospect.pulls.total()

  <section class="stack" tabindex="-1">
    <h2>"In each lane"</h2>
    // A button keeps the arrival, which a load that has rolled in may do only in its first minute.
    if @load.placement.stay.arrives < page.now {
      <p class="muted">
        "These trolleys have already rolled in."
        if page.listed.may_change {
          " If they move to another lane, press Change and enter that when it happens, or afterwards."
        }
      </p>
      return
    }
    <div class="lane-choice">
      for offer in @best_first key offer.prospect.lane_id {
        is_current = offer.prospect.lane_id == @load.placement.lane_id
        <div class="offer" class.current={is_current} class.full={not offer.prospect.fits()}>
          <OfferSummary offer={offer} is_best={page.listed.suggestion?.prospect == offer.prospect}/>
          if is_current {
            <span class="badge">"Its lane"</span>
          } else if page.listed.may_change and offer.prospect.fits() {
            <MoveButton
              load={@load}
              lane={offer.lane}
              prospect={offer.prospect}
              saves={@pulls_here - offer.prospect.pulls.total()}
            />
          }
        </div>
      }
    </div>
  </section>
}
