// A proposal of new lanes for a whole day, which the floor manager reads and then applies.
import fields
import router
import time { Date }
import extra/data_table { Query, column }
import widgets/toasts
import ../../share/store_time { day_title, seen_from }
import ../../src/replan { BetterPlan, NamedLoad, Proposal, ProposedMove }
import ../../src/state { Move }
import ./layout { Shell }
import ./load_parts { trolleys }

type Stage = searching | ready | stopped(message: Text)

view ReplanScreen(day: Date) at "/replan/{day}" in Shell {
  var kept_ids: List<Text> = []
  var stage = Stage.searching

  // This isn't a live query, since the list mustn't change while it's being read.
  var proposal: Proposal? = none

  action replan() {
    restart if running

    @stage = :searching
    @proposal = await Server.replan.propose(day, @kept_ids) catch e {
      @stage = :stopped(e.message)
      return
    }

    @stage = :ready
  }

  task begin { replan() }

  fn set_kept(id: Text, is_kept: Bool) {
    @kept_ids.retain(it => it != id)
    if is_kept { @kept_ids.push(id) }
    replan()
  }

  fn apply(plan: BetterPlan) {
    moves =
      plan.moves.map(it => Move { id: it.load.id, was: it.load.placement, lane_id: it.new_lane_id })
    await Server.replan.apply(moves, plan.saving) catch e {
      if e.kind is not :invalid { fail e }
      @stage = :stopped(e.message)
      return
    }

    toasts.show("{moves.size.with_noun("load has", "loads have")} a new lane.", kind: :success)
    router.replace("/?day={day}")
  }

  <title>"Replan"</title>
  <header>
    <hgroup>
      <h1>"Replan"</h1>
      <p>{day_title(day)}</p>
    </hgroup>
    <div class="row">
      <a class="button" href="/?day={day}">"Back to Floor"</a>
      if @proposal?.better is some(plan) {
        // Until the new proposal has come, the old one may move a load that's marked to be kept.
        <button class="primary" disabled={@stage is not :ready} on.click={await apply(plan)}>
          "Apply"
        </button>
      }
    </div>
  </header>
  if @stage is :stopped(message) {
    <div class="alert danger row" role="alert">
      <span>{message}</span>
      <button on.click={replan()}>"Replan"</button>
    </div>
  } else {
    <p role="status">
      if @stage is :searching {
        "Looking for a better plan…"
      } else if @proposal?.better is none {
        "No better plan found."
      } else {
        "Nothing moves until you press Apply."
      }
    </p>
  }
  if @proposal?.better is some(plan) {
    <Figures plan={plan}/>
    <Moves day={day} moves={plan.moves} kept_ids={@kept_ids} on.keep={set_kept(value.0, value.1)}/>
  }
  if @proposal?.kept is some(kept) and not kept.is_empty() {
    <section class="stack">
      <h2>"Kept where they are"</h2>
      <ul class="list kept">
        for load in kept {
          stay = load.placement.stay
          <li>
            <div>
              "{load.customer} × {load.placement.trolleys} in lane {load.lane}"
              <small>
                "{load.planner}, {seen_from(day, stay.arrives)} to {seen_from(day, stay.leaves)}"
              </small>
            </div>
            <KeepBox
              load={load}
              is_kept={@kept_ids.has(load.id)}
              on.change={set_kept(load.id, value)}
            />
          </li>
        }
      </ul>
    </section>
  }
}

view Figures(plan: BetterPlan) {
  <dl class="stats">
    <div>
      <dt>"It saves"</dt>
      <dd>{trolleys(plan.saving)}</dd>
      <dd>"to pull aside, over all days"</dd>
    </div>
    <div>
      <dt>"To pull aside this day"</dt><dd>"From {plan.day_before} to {plan.day_after}"</dd>
    </div>
    <div><dt>"It moves"</dt><dd>{plan.moves.size.with_noun("load", "loads")}</dd></div>
  </dl>
}

data Row {
  customer: Text,
  planner: Text,
  trolleys: Int,
  arrives: Text,
  leaves: Text,
  old_lane: Text,
  new_lane: Text,
  load: NamedLoad,
}

Row is fields.Fields

fn row_of(day: Date, move: ProposedMove) -> Row {
  load = move.load
  Row {
    customer: load.customer,
    planner: load.planner,
    trolleys: load.placement.trolleys,
    arrives: seen_from(day, load.placement.stay.arrives),
    leaves: seen_from(day, load.placement.stay.leaves),
    old_lane: load.lane,
    new_lane: move.new_lane,
    load,
  }
}

// `on.keep` is given a load's id, and whether it's to be kept.
view Moves(day: Date, moves: [ProposedMove], kept_ids: [Text], on.keep: (Text, Bool)) {
  live rows = moves.map(it => row_of(day, it))
  live columns = [
    column("customer", "Customer", sortable: false),
    column("planner", "Planner", sortable: false),
    column("trolleys", "Trolleys", sortable: false),
    column("arrives", "Arrives", sortable: false),
    column("leaves", "Leaves", sortable: false),
    column("old_lane", "Old lane", sortable: false),
    column("new_lane", "New lane", sortable: false),
    column("keep", "Keep", has_data: false),
  ]

  // Apply makes all of the moves, so none is left on a later page.
  live table =
    data_table.table(@rows, row => row.load.id, @columns, Query { page_size: moves.size })

  <data_table.Table table={@table} label="Moves">
    view cell(row, field) {
      if field == "keep" {
        <KeepBox
          load={row.load}
          is_kept={kept_ids.has(row.load.id)}
          on.change={on.keep((row.load.id, value))}
        />
      } else {
        "{@table.cell_text(row, field)}"
      }
    }
  </data_table.Table>
}

view KeepBox(load: NamedLoad, is_kept: Bool, on.change: Bool) {
  <label>
    <input
      type="checkbox"
      aria-label="Keep where it is: {load.customer}"
      checked={is_kept}
      on.change={on.change(checked)}
    />
    "Keep where it is"
  </label>
}
