// A table of every load that's planned, in the store or has only just left.
import fields
import icons { Icon }
import extra/data_table { DataTable, column }
import ../../share/store_time { day_and_clock }
import ../../src/listing { ListedLoad }
import ./layout { Shell }
import ./load_parts { Badges, MoveButton, Planner, ReplanNote }

// The columns sort and filter by these fields, and the cells draw from `listed`.
data Row {
  customer: Text,
  planner: Text,
  trolleys: Int,
  lane: Text,
  arrives: Moment,
  leaves: Moment,
  trapped_behind: Int,
  listed: ListedLoad,
}

Row is fields.Fields

fn row_of(listed: ListedLoad) -> Row {
  placement = listed.load.placement
  Row {
    customer: listed.load.customer,
    planner: listed.planner,
    trolleys: placement.trolleys,
    lane: listed.lane,
    arrives: placement.stay.arrives,
    leaves: placement.stay.leaves,
    trapped_behind: listed.trapped_behind,
    listed,
  }
}

view LoadsScreen(edit mine: Bool = false, edit left: Bool = false) at "/loads" in Shell {
  live upcoming = await Server.listing.upcoming()
  live rows = @upcoming.loads
    .filter(it => it.is_mine or not @mine)
    .filter(it => @left or it.load.placement.stay.leaves > @upcoming.now)
    .map(row_of)
  live columns = [
    column("customer", "Customer"),
    column("planner", "Planner", filter: true),
    column("trolleys", "Trolleys"),
    column("lane", "Lane", filter: true),
    column("arrives", "Arrives", searchable: false),
    column("leaves", "Leaves", searchable: false),
    column("trapped_behind", "Way out", cell_class: "way-out", searchable: false),
    column("suggestion", "Better lane", has_data: false),
  ]
  live table = data_table.table(@rows, row => row.listed.load.id, @columns, default_sort: "leaves")

  <title>"Loads"</title>
  <header>
    <h1>"Loads"</h1>
    <a class="button primary" href="/new-load"><Icon name={icons.plus}/>"New load"</a>
  </header>
  <DataTable table={@table} label="Loads" empty="No loads are planned.">
    view filters() {
      <label><input type="checkbox" checked={edit @mine}/>"Only mine"</label>
      <label><input type="checkbox" checked={edit @left}/>"Include the last 24 hours"</label>
    }
    view cell(row, field) {
      match field {
        "customer" => <a href="/loads/{row.listed.load.id}">{row.customer}</a>
        "planner" => <Planner listed={row.listed}/>
        "lane" => <div>{row.lane}<ReplanNote listed={row.listed}/></div>
        "arrives" => "{day_and_clock(row.arrives)}"
        "leaves" => "{day_and_clock(row.leaves)}"
        "trapped_behind" => <Badges listed={row.listed}/>
        "suggestion" => <BetterLane listed={row.listed}/>
        else => "{@table.cell_text(row, field)}"
      }
    }
  </DataTable>
}

view BetterLane(listed: ListedLoad) {
  better = listed.suggestion else return

  if listed.may_change {
    <MoveButton
      load={listed.load}
      lane={better.lane}
      prospect={better.prospect}
      saves={better.saves}
    />
  } else {
    "Lane {better.lane}"
  }
  <span class="muted">" saves {better.saves}"</span>
}
