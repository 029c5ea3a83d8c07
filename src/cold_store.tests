// What the scenes share. Each starts on Monday 1 March 2027, just after 10:00 Dutch time.
import calls { Edit, ExportCall, Seen }
import test_tabs { BrowserTab, css }
import server/scenarios { TestClient }
import ../share/lengths { Length }
import ../share/placement { Stay, Trolleys }
import ../share/store_time { WallTime, clock, wall }
import ./account { joined, signed_in }
import ./lanes { LaneDetails }
import ./loads { LoadDetails, ShownLoad }
import ./listing
import ./state { Truck }
import ./trucks

// The ids of lanes A, B and C, with two planners and the admin, who can act as the floor manager.
pub data ColdStore { ann: TestClient, bo: TestClient, admin: TestClient, a: Text, b: Text, c: Text }

pub fn open_store(lengths: (Length, Length, Length) = (10, 6, 4)) -> ColdStore {
  admin = signed_in("admin")
  ColdStore {
    ann: joined("Ann"),
    bo: joined("Bo"),
    a: add_lane(admin, "A", lengths.0),
    b: add_lane(admin, "B", lengths.1),
    c: add_lane(admin, "C", lengths.2),
    admin,
  }
}

// In lane A, Lidl's 3 trolleys trap Aldi at 13:00, and Rewe's 4 trap Lidl at 17:00. Lane B is free
// until Edeka comes at 18:00, and Spar leaves room for only 2 in lane C.
pub fn busy_monday() -> ColdStore {
  store = open_store()
  _ = enter(store.bo, order("Aldi", 2, store.a, "06:00", "13:00"))
  _ = enter(store.ann, order("Lidl", 3, store.a, "12:00", "17:00"))
  _ = enter(store.bo, order("Rewe", 4, store.a, "14:00", "18:00"))
  _ = enter(store.ann, order("Edeka", 5, store.b, "18:00", "03-02 05:00"))
  _ = enter(store.bo, order("Spar", 2, store.c, "09:00", "16:00"))
  store
}

// A store, and the ids of four loads of 4 trolleys.
pub data StuckDay { store: ColdStore, lidl: Text, aldi: Text, rewe: Text, edeka: Text }

// Lanes A and B hold 8, and C is closed. Rewe traps Lidl in lane A. No one move helps, but Rewe and
// Edeka can change places.
pub fn stuck_monday() -> StuckDay {
  store = open_store(lengths: (8, 8, 0))
  ColdStore { ann, bo, a, b, .. } = store
  lidl = enter(ann, order("Lidl", 4, a, "08:00", "15:00"))
  aldi = enter(bo, order("Aldi", 4, b, "12:30", "19:00"))
  edeka = enter(ann, order("Edeka", 4, b, "13:30", "14:00"))
  rewe = enter(bo, order("Rewe", 4, a, "13:00", "18:00"))
  StuckDay { store, lidl, aldi, rewe, edeka }
}

// A store, and the ids of the loads that leave at 15:00.
pub data LateDay { store: ColdStore, lidl_a: Text, lidl_b: Text, rewe: Text }

// The loads are all Ann's, and nothing has to be pulled aside until a truck is late. Rewe stands in
// front of Lidl in lane A, and Lidl in front of Aldi in lane B.
pub fn late_monday(customer_in_b: Str = "Lidl") -> LateDay {
  store = open_store()
  lidl_a = enter(store.ann, order("Lidl", 4, store.a, "08:00", "15:00"))
  rewe = enter(store.ann, order("Rewe", 3, store.a, "12:00", "15:00"))
  _ = enter(store.ann, order("Aldi", 2, store.b, "09:00", "15:15"))
  lidl_b = enter(store.ann, order(customer_in_b, 3, store.b, "11:00", "15:00"))
  _ = enter(store.ann, order("Lidl", 2, store.c, "11:00", "17:00"))
  LateDay { store, lidl_a, lidl_b, rewe }
}

// Each load's lane, customer and departure, such as "B Aldi 15:15", in alphabetical order.
pub fn departures_of(client: TestClient) -> List<Text> {
  client.send(Server.listing.upcoming()).loads
    .map(it => "{it.lane} {it.load.customer} {clock(it.load.placement.stay.leaves)}")
    .sorted()
}

// What `departures_of` gives on `late_monday`, before and after Lidl's truck is put off.
pub const on_time: List<Text> = [
  "A Lidl 15:00", "A Rewe 15:00", "B Aldi 15:15", "B Lidl 15:00", "C Lidl 17:00",
]

pub const lidl_late: List<Text> = [
  "A Lidl 15:30", "A Rewe 15:00", "B Aldi 15:15", "B Lidl 15:30", "C Lidl 17:00",
]

// The call that "30 min late" makes, if it's pressed on this load now.
pub fn putting_off(client: TestClient, id: Str) -> ExportCall<Int> {
  load = seen(client, id).value
  Server.trucks.put_off(id, Truck { customer: load.customer, leaves: load.placement.stay.leaves })
}

// Presses that button on Trucks for a load such as "Lidl in lane A", and answers yes.
pub fn put_off(sheet: BrowserTab, load: Str) {
  sheet.click("30 min late: {load}")
  sheet.click("Yes")
}

// What Floor says has to be pulled aside on its day, such as "4 trolleys".
pub fn floor_count(floor: BrowserTab) -> Text {
  [count] = floor.texts(css(".stats div:nth-child(2) dt + dd")) else panic("Floor has no count")
  count
}

// Each load's customer and lane, such as "Aldi B", in alphabetical order.
pub fn lanes_of(client: TestClient) -> List<Text> {
  client.send(Server.listing.upcoming()).loads.map(it => "{it.load.customer} {it.lane}").sorted()
}

pub fn add_lane(admin: TestClient, name: Str, length: Length) -> Text {
  admin.send(Server.lanes.add(LaneDetails { name, length }))
}

// Reads "14:00" as a time on that Monday, and "03-02 14:00" as one on another day of the year.
pub fn at(text: Str) -> WallTime {
  wall(if text.size == 5 { "2027-03-01 {text}" } else { "2027-{text}" })
}

pub fn between(arrives: Str, leaves: Str) -> Stay {
  Stay { arrives: at(arrives).moment() else never, leaves: at(leaves).moment() else never }
}

pub fn order(
  customer: Str,
  trolleys: Trolleys,
  lane_id: Str,
  arrives: Str,
  leaves: Str,
) -> LoadDetails {
  LoadDetails { customer, trolleys, arrives: at(arrives), leaves: at(leaves), lane_id }
}

pub fn enter(planner: TestClient, details: LoadDetails) -> Text {
  planner.send(Server.loads.add(details))
}

// Types a load into the form, all but its lane.
pub fn fill_in(tab: BrowserTab, customer: Str, trolleys: Int, arrives: Str, leaves: Str) {
  tab.type("Customer", customer)
  tab.type("Trolleys", "{trolleys}")
  tab.type("Arrives at", arrives)
  tab.type("Leaves at", leaves)
}

// The call that the form makes when it's opened and `details` are typed in.
pub fn changing(client: TestClient, id: Str, details: LoadDetails) -> ExportCall<LoadDetails> {
  Server.loads.update(id, Edit.of(client.send(Server.loads.details(id)), details))
}

// The load as a screen would show it now.
pub fn seen(client: TestClient, id: Str) -> Seen<ShownLoad> {
  Seen.of(client.send(Server.listing.one(id)).listed.load)
}

// Returns what the person is told, or "" if the call works.
pub fn refusal<T: Owned>(client: TestClient, call: ExportCall<T>) -> Text {
  _ = client.send(call) catch e { return e.message }
  ""
}

// A day that's as full as a real one, for screenshots and for tests that press everything.
pub fn full_day() -> ColdStore {
  admin = signed_in("admin")
  (sanne, joost, fatima, pieter) =
    (joined("Sanne"), joined("Joost"), joined("Fatima"), joined("Pieter"))
  ids = [
    ("A1", 14), ("A2", 14), ("A3", 12), ("A4", 12), ("B1", 10), ("B2", 10), ("B3", 8), ("B4", 6),
  ].map(((name, length)) => add_lane(admin, name, length))
  for (planner, customer, trolleys, lane, arrives, leaves) in [
    (sanne, "Blumen Hoffmann", 5, 0, "05:00", "13:30"),
    (joost, "Fleurs de Lyon", 4, 0, "07:15", "17:00"),
    (fatima, "Albert Heijn", 3, 0, "09:00", "12:00"),
    (pieter, "Mester Grønn Oslo", 6, 1, "02-28 19:00", "03-02 05:00"),
    (sanne, "Kwiaty Polska", 4, 1, "06:30", "19:00"),
    (joost, "Jumbo", 3, 1, "12:00", "21:00"),
    (fatima, "Waitrose", 7, 2, "06:00", "15:00"),
    (fatima, "Tesco", 2, 2, "08:00", "15:00"),
    (sanne, "Fiori Milano", 3, 2, "13:00", "20:00"),
    (pieter, "Interflora", 8, 3, "04:00", "11:00"),
    (joost, "Edeka Nord", 6, 3, "14:00", "03-02 06:00"),
    (joost, "Monceau Fleurs", 3, 4, "07:00", "22:00"),
    (sanne, "Bloemenhuis Gent", 1, 4, "09:30", "16:00"),
    (pieter, "Plantagen", 5, 5, "08:30", "18:30"),
    (fatima, "Migros", 4, 6, "03:00", "10:45"),
    (sanne, "Coop Basel", 4, 7, "09:45", "14:15"),
  ] {
    _ = enter(planner, order(customer, trolleys, ids[lane], arrives, leaves))
  }

  ColdStore { ann: sanne, bo: joost, admin, a: ids[0], b: ids[1], c: ids[2] }
}
