// The screen on which a floor manager replans the day that `stuck_monday` describes.
import test_tabs { BrowserTab, css }
import server/scenarios { becomes_true, move_clock, wait }
import ./cold_store {
  ColdStore, StuckDay, add_lane, changing, enter, floor_count, lanes_of, order, seen, stuck_monday,
}
import ./main { play }
import ./listing
import ./loads

with scenarios, test_tabs

const as_entered: List<Text> = ["Aldi B", "Edeka B", "Lidl A", "Rewe A"]
const swapped: List<Text> = ["Aldi B", "Edeka A", "Lidl A", "Rewe B"]

fn open_proposal(day: StuckDay) -> BrowserTab {
  tab = day.store.admin.open_tab("/")
  tab.click("Replan this day")
  tab
}

fn listed(tab: BrowserTab) -> List<Text> { tab.texts(css("tbody tr > :first-child")) }

test "a proposal lists its moves and figures, and Floor changes only once it's applied" {
  play(() => {
    day = stuck_monday()
    (tab, floor) = (open_proposal(day), day.store.ann.open_tab("/"))
    expect tab.texts(css("tbody tr > *")) == [
      "Rewe", "Bo", "4", "13:00", "18:00", "A", "B", "Keep where it is",
      "Edeka", "Ann", "4", "13:30", "14:00", "B", "A", "Keep where it is",
    ]
    expect tab.texts(css(".stats dt + dd")) == ["4 trolleys", "From 4 to 0", "2 loads"]
    expect floor_count(floor) == "4 trolleys" and floor.count(css(".advice")) == 0

    tab.set_network(each(:ok, :lost_reply(1), :repeat(5s)), only: "/_calls/replan/apply")
    tab.click("Apply")
    expect becomes_true(30s, () => tab.is_visible("2 loads have a new lane."))
    wait(10s)
    expect floor_count(tab) == "0 trolleys" and floor_count(floor) == "0 trolleys"
    expect lanes_of(day.store.ann) == swapped

    tab.click("Replan this day")
    expect tab.is_visible("No better plan found.") and not tab.is_visible("Apply")
  })
}

test "it replans the day that Floor shows, and tells the store's saving from the day's" {
  play(() => {
    ColdStore { ann, admin, a, .. } = stuck_monday().store
    _ = enter(ann, order("Coop", 2, a, "20:00", "03-03 08:00"))
    _ = enter(ann, order("Spar", 3, a, "03-02 06:00", "03-03 09:00"))
    tab = admin.open_tab("/")
    tab.click("Day after")
    tab.click("Replan this day")
    expect tab.texts(css("tbody tr > *"))[..5] == ["Spar", "Ann", "3", "06:00", "Wed 09:00"]
    expect tab.texts(css(".stats dt + dd")) == ["3 trolleys", "From 0 to 0", "1 load"]
    tab.click("Apply")
    expect tab.value("Day") == "2027-03-02"
  })
}

test "a planner has no button, and gets no proposal by its address" {
  play(() => {
    tab = stuck_monday().store.ann.open_tab("/")
    expect not tab.is_visible("Replan this day")
    tab.visit("/replan/2027-03-01")
    expect listed(tab).is_empty() and tab.count(css("main .alert")) == 1
  })
}

test "a load is kept where it is without being locked, until its mark is taken off" {
  play(() => {
    day = stuck_monday()
    tab = open_proposal(day)
    tab.click("Keep where it is: Edeka")
    expect tab.is_visible("No better plan found.") and listed(tab).is_empty()
    expect tab.has_text(css(".kept"), "Edeka × 4 in lane B")
      and tab.is_checked("Keep where it is: Edeka")
    expect not day.store.ann.send(Server.listing.one(day.edeka)).listed.load.is_locked

    wait(1s)
    tab.click("Keep where it is: Edeka")
    expect listed(tab) == ["Rewe", "Edeka"] and tab.count(css(".kept")) == 0
  })
}

test "the old proposal can't be applied once a load is marked, if the new one is late or lost" {
  play(() => {
    tab = open_proposal(stuck_monday())
    tab.set_network(:offline)
    tab.click("Keep where it is: Edeka")
    expect tab.is_disabled("Apply")
    wait(1m)
    expect tab.is_disabled("Apply")
    tab.set_network(:ok)
    tab.click(css("button", text: "Replan"))
    expect tab.is_visible("No better plan found.")
  })
}

test "the list stays as it is while the plan changes, and is then refused, with a button to replan" {
  play(() => {
    day = stuck_monday()
    StuckDay { store, lidl, edeka, .. } = day
    ColdStore { ann, admin, a, b, .. } = store
    tab = open_proposal(day)
    match each("no room", "lock", "no gain", "rolled in") {
      "no room" => _ = enter(ann, order("Spar", 4, b, "14:00", "16:00"))
      "lock" => admin.send(Server.loads.set_locked(seen(admin, edeka), true))
      "no gain" => _ = ann.send(changing(ann, lidl, order("Lidl", 4, a, "08:00", "18:00")))
      else => move_clock(3h)
    }

    wait(10s)
    expect listed(tab) == ["Rewe", "Edeka"]
    tab.click("Apply")
    expect tab.is_visible("The plan has changed, so nothing was moved.")
    expect lanes_of(ann)[..4] == as_entered and listed(tab) == ["Rewe", "Edeka"]

    wait(1s)
    tab.click(css("button", text: "Replan"))
    expect listed(tab) != ["Rewe", "Edeka"] and tab.count(css("main .alert")) == 0
  })
}

test "the moves that were shown at 10:00 are made at 12:59, though a new proposal would differ" {
  play(() => {
    day = stuck_monday()
    tab = open_proposal(day)
    _ = enter(day.store.ann, order("Spar", 4, day.store.b, "20:00", "21:00"))
    _ = add_lane(day.store.admin, "D", 8)
    move_clock(2h + 59m)
    wait(10s)
    tab.click("Apply")
    expect lanes_of(day.store.ann)[..4] == swapped
  })
}

test "on a phone, the day's count before and after stays whole on one line" {
  play(() => {
    day = stuck_monday()
    long = add_lane(day.store.admin, "D", 60)
    for (trolleys, arrives, leaves) in [
      (1, "06:00", "14:00"), (1, "06:00", "15:00"), (55, "07:00", "16:00"),
    ] {
      _ = enter(day.store.ann, order("Coop", trolleys, long, arrives, leaves))
    }

    tab = open_proposal(day)
    tab.resize(each(320, 390), 800)
    expect tab.texts(css(".stats dt + dd"))[1] == "From 114 to 110"
    [saving, count, _] = tab.bounding_boxes(css(".stats dt + dd")) else panic("there are three")
    expect count.height == saving.height
    expect not tab.overflows_horizontally(css(".stats div:nth-child(2) dt + dd"))
    expect not tab.overflows_horizontally(css(".stats"))
  })
}
