// A table of every load that's planned, in the store or has only just left. A store that's booked
// far ahead has a month of them at a time.
import fields
import icons { Icon }
import time { Date }
import extra/data_table { DataTable, column }
import ../../share/paging { days_at_a_time }
import ../../share/store_time { day_and_clock, day_of, day_title }
import ../../src/listing { ListedLoad, Upcoming }
import ./layout { Shell }
import ./load_parts { Badges, MoveButton, Planner, ReplanNote }

// The columns sort and filter by these fields, and the cells draw from `listed`.
data Row {
  customer: Text,
  planner: Text,
  trolleys: Int,
  lane: Text,
  arrives: Moment,
  leaves: Moment,
  trapped_behind: Int,
  listed: ListedLoad,
}

Row is fields.Fields

fn row_of(listed: ListedLoad) -> Row {
  placement = listed.load.placement
  Row {
    customer: listed.load.customer,
    planner: listed.planner,
    trolleys: placement.trolleys,
    lane: listed.lane,
    arrives: placement.stay.arrives,
    leaves: placement.stay.leaves,
    trapped_behind: listed.trapped_behind,
    listed,
  }
}

view LoadsScreen(
  edit mine: Bool = false,
  edit left: Bool = false,
  edit from: Date? = none,
) at "/loads" in Shell {
  live upcoming = await Server.listing.upcoming(@from)
  live is_everything = @upcoming.from is none and @upcoming.until is none
  live rows = @upcoming.loads
    .filter(it => it.is_mine or not @mine)
    .filter(it => @left or it.load.placement.stay.leaves > @upcoming.now)
    .map(row_of)
  live columns = [
    column("customer", "Customer"),
    column("planner", "Planner", filter: true),
    column("trolleys", "Trolleys"),
    column("lane", "Lane", filter: true),
    column("arrives", "Arrives", searchable: false),
    column("leaves", "Leaves", searchable: false),
    column("trapped_behind", "Way out", cell_class: "way-out", searchable: false),
    column("suggestion", "Better lane", has_data: false),
  ]
  live table = data_table.table(@rows, row => row.listed.load.id, @columns, default_sort: "leaves")

  <title>"Loads"</title>
  <header>
    <h1>"Loads"</h1>
    <a class="button primary" href="/new-load"><Icon name={icons.plus}/>"New load"</a>
  </header>
  if not @is_everything {
    <DaysShown
      upcoming={@upcoming}
      chosen={@from}
      on.pick={
        @from = value
        @table.show(@table.shown_query.with_page(1))
      }
    />
  }
  <DataTable
    table={@table}
    label="Loads"
    empty={
      if @is_everything { "No loads are planned." } else { "No loads are planned for these days." }
    }
  >
    view filters() {
      <label><input type="checkbox" checked={edit @mine}/>"Only mine"</label>
      <label><input type="checkbox" checked={edit @left}/>"Include the last 24 hours"</label>
    }
    view cell(row, field) {
      match field {
        "customer" => <a href="/loads/{row.listed.load.id}">{row.customer}</a>
        "planner" => <Planner listed={row.listed}/>
        "lane" => <div>{row.lane}<ReplanNote listed={row.listed}/></div>
        "arrives" => "{day_and_clock(row.arrives)}"
        "leaves" => "{day_and_clock(row.leaves)}"
        "trapped_behind" => <Badges listed={row.listed}/>
        "suggestion" => <BetterLane listed={row.listed}/>
        else => "{@table.cell_text(row, field)}"
      }
    }
  </DataTable>
}

// `on.pick` is given the first day to show. The field keeps what was `chosen`, even if that's in
// the past, as a date is while its year is being typed.
view DaysShown(upcoming: Upcoming, chosen: Date?, on.pick: Date?) {
  live first = day_of(upcoming.from else upcoming.now)
  live earlier = @first.plus_days(-days_at_a_time)
  live last = upcoming.until.map(end => "to {day_title(day_of(end - 1m))}") else "on"

  <div class="row days-shown">
    <p>
      "These are the loads in the store from {day_title(@first)} {@last}. Searches and filters look only at those days."
    </p>
    <div class="row day-picker end">
      <button
        disabled={upcoming.from is none}
        on.click={on.pick(@earlier.map(day => max(day, day_of(upcoming.now))))}
      >
        "Earlier"
      </button>
      <input
        type="date"
        aria-label="First day"
        value={chosen else @first}
        on.change={on.pick(value)}
      />
      <button disabled={upcoming.until is none} on.click={on.pick(upcoming.until.map(day_of))}>
        "Later"
      </button>
    </div>
  </div>
}

view BetterLane(listed: ListedLoad) {
  better = listed.suggestion else return

  if listed.may_change {
    <MoveButton
      load={listed.load}
      lane={better.lane}
      prospect={better.prospect}
      saves={better.saves}
    />
  } else {
    "Lane {better.lane}"
  }
  <span class="muted">" saves {better.saves}"</span>
}
