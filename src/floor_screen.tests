// The floor plan, read back against the day that `busy_monday` describes.
import calls { Edit }
import test_tabs { BrowserTab, css }
import server/scenarios { becomes_true, move_clock, wait }
import ./account { joined }
import ./cold_store { ColdStore, busy_monday, enter, open_store, order }
import ./lanes { LaneDetails }
import ./main { play }

with scenarios, test_tabs

// A lane's loads, from its entrance to its back wall.
fn customers_in(tab: BrowserTab, lane: Str) -> List<Text> {
  tab.texts(css("[aria-label='Lane {lane}'] .load b"))
}

fn slide_to(tab: BrowserTab, hour: Int, minute: Int = 0) {
  tab.type("Time of day", "{hour * 60 + minute}")
}

test "the floor is drawn as it stands at each hour, with the last load in at the entrance" {
  play(() => {
    tab = busy_monday().ann.open_tab("/")
    expect tab.texts(css("output")) == ["10:00"]
    expect tab.texts(css(".taken")) == ["2/10", "0/6", "2/4"]

    slide_to(tab, 12, 55)
    expect customers_in(tab, "A") == ["Lidl", "Aldi"]
    expect tab.texts(css(".blocking b")) == ["Lidl"]
    expect tab.count(css("[aria-label='Lane A'] .free")) == 5
    expect tab.count(css("[aria-label='Lane A'] .trolleys i")) == 5

    slide_to(tab, 13)
    expect customers_in(tab, "A") == ["Lidl"]

    slide_to(tab, 16)
    expect tab.texts(css(".taken")) == ["7/10", "0/6", "0/4"]
    expect tab.texts(css(".load small")) == ["18:00 · Bo", "17:00 · Ann"]
    expect tab.texts(css(".trapped b")) == ["Lidl"]
    expect tab.texts(css(".blocking b")) == ["Rewe"]
  })
}

test "loads are drawn to scale against the back wall, each in its planner's color" {
  play(() => {
    tab = busy_monday().ann.open_tab("/?minute=750")
    tab.resize(1400, 900)
    [lidl, aldi, spar] = tab.bounding_boxes(css(".load")) else panic("three loads are in")
    [lane_a, lane_b, _] = tab.bounding_boxes(css(".places")) else panic("there are three lanes")
    expect [lidl, aldi, spar, lane_b].map(it => (10.0 * it.width / lane_a.width).round())
      == [3.0, 2.0, 2.0, 6.0]
    expect (10.0 * (lidl.x - lane_a.x) / lane_a.width).round() == 5.0

    expect tab.texts(css(".load.planner-1 b, .planner.planner-1")).sorted()
      == ["Ann", "Ann", "Ann", "Lidl"]
    expect tab.texts(css(".load.planner-2 b")) == ["Aldi", "Spar"]
  })
}

test "of loads that arrive together, the one that leaves last is drawn deepest" {
  play(() => {
    ColdStore { ann, a, .. } = open_store()
    for (customer, leaves) in [("Second", "15:00"), ("Third", "16:00"), ("First", "14:00")] {
      _ = enter(ann, order(customer, 1, a, "09:00", leaves))
    }

    tab = ann.open_tab("/")
    expect customers_in(tab, "A") == ["First", "Second", "Third"]
    expect tab.count(css(".trapped")) == 0
  })
}

test "another day has the loads that stay overnight, and a trap that's only set tomorrow shows today" {
  play(() => {
    ColdStore { ann, bo, b, .. } = busy_monday()
    _ = enter(bo, order("Coop", 1, b, "03-02 04:00", "03-02 09:00"))
    tab = ann.open_tab("/")
    slide_to(tab, 23)
    expect tab.texts(css(".trapped small")) == ["Tue 05:00 · Ann"]

    tab.click("Day after")
    slide_to(tab, 4, 30)
    expect tab.is_visible("Tuesday 2 March 2027") and customers_in(tab, "B") == ["Coop", "Edeka"]
    tab.click("Now")
    expect tab.is_visible("Monday 1 March 2027") and tab.texts(css("output")) == ["10:00"]
  })
}

test "the floor follows the clock, and an earlier hour keeps the length that a lane had" {
  play(() => {
    ColdStore { ann, admin, b, .. } = busy_monday()
    (was, longer) = (LaneDetails { name: "B", length: 6 }, LaneDetails { name: "B", length: 9 })
    _ = admin.send(Server.lanes.update(b, Edit.of(was, longer)))
    tab = ann.open_tab("/")
    wait(1m)
    expect becomes_true(5s, () => tab.texts(css("output")) == ["10:01"])
    expect tab.texts(css(".taken"))[1] == "0/9" and figures(tab)[1] == "in 23 places"
    slide_to(tab, 9, 55)
    expect tab.texts(css(".taken"))[1] == "0/6" and figures(tab)[1] == "in 20 places"
  })
}

test "the slider knows of the night on which the clocks go forward" {
  play(() => {
    tab = open_store().ann.open_tab("/?day=2027-03-28")
    slide_to(tab, 2)
    expect tab.texts(css("output")) == ["03:00"]
  })
}

test "any day opens at the time that it is now, even if the clocks change on either day" {
  play(() => {
    // To 10:00 on 1 March, 28 March and 31 October.
    move_clock(each(0h, 24h * 27 - 1h, 24h * 244))
    ann = open_store().ann
    for day in ["2027-03-01", "2027-03-28", "2027-07-01", "2027-10-31"] {
      expect ann.open_tab("/?day={day}").texts(css("output")) == ["10:00"]
    }
  })
}

fn figures(tab: BrowserTab) -> List<Text> { tab.texts(css(".stats dd")) }

test "the day's figures count what's pulled aside, and whose it is" {
  play(() => {
    ColdStore { ann, bo, .. } = busy_monday()
    expect figures(ann.open_tab("/")) == [
      "4 trolleys", "in 20 places", "7 trolleys", "3 of them yours", "2 of 4 loads",
      "1 of them yours",
    ]

    tab = bo.open_tab("/?minute=840")
    expect figures(tab)[0] == "9 trolleys" and figures(tab)[3] == "4 of them yours"
    tab.click("Day after")
    expect figures(tab) == [
      "0 trolleys", "in 20 places", "0 trolleys", "0 of them yours", "0 of 1 load",
      "0 of them yours",
    ]
    expect tab.is_visible("No truck has to wait this day.")
  })
}

test "each truck that's held up says who is trapped behind whom, and shows it on the floor" {
  play(() => {
    tab = busy_monday().ann.open_tab("/")
    expect tab.texts(css(".hold-up .badge")) == ["3 to pull aside", "4 to pull aside"]
    expect tab.texts(css(".trapped-loads")) == ["Aldi × 2 Bo", "Lidl × 3 Ann"]
    expect tab.texts(css(".blocking-loads")) == ["Lidl × 3 Ann", "Rewe × 4 Bo"]

    tab.click("Show 13:00 · lane A")
    expect tab.texts(css("output")) == ["12:59"] and customers_in(tab, "A") == ["Lidl", "Aldi"]
    tab.click("17:00: 4 trolleys to pull aside")
    expect tab.texts(css("output")) == ["16:59"] and customers_in(tab, "A") == ["Rewe", "Lidl"]
  })
}

test "a truck that has gone is listed after those that can still be helped" {
  play(() => {
    store = busy_monday()
    wait(4h)
    tab = store.ann.open_tab("/")
    expect tab.texts(css(".hold-up .link")) == ["17:00 · lane A", "13:00 · lane A"]
  })
}

test "a truck at midnight counts on the day that it begins" {
  play(() => {
    ColdStore { ann, a, .. } = open_store()
    _ = enter(ann, order("Aldi", 2, a, "12:00", "03-02 00:00"))
    _ = enter(ann, order("Lidl", 3, a, "13:00", "03-02 06:00"))
    tab = ann.open_tab("/")
    expect figures(tab)[2] == "0 trolleys"
    tab.click("Day after")
    expect figures(tab)[2] == "3 trolleys"
    tab.click("Show 00:00 · lane A")
    expect tab.texts(css("output")) == ["23:59"] and customers_in(tab, "A") == ["Lidl", "Aldi"]
  })
}

test "a planner is offered the moves that are theirs to make, and told whom to ask for the rest" {
  play(() => {
    tab = busy_monday().bo.open_tab("/")
    expect tab.texts(css(".advice p"))
      == ["Lidl in lane B would save 7.", "Rewe in lane B would save 4."]
    expect tab.is_visible("Ask Ann") and not tab.is_visible("Move Lidl to lane B")
    tab.click("Move Rewe to lane B")
    expect figures(tab)[2] == "3 trolleys"
  })
}

test "a store with no lanes says what to do" {
  play(() => {
    expect joined("ann").open_tab("/").has_text(css(".empty"), "The store has no lanes yet.")
  })
}

test "each link in the bar leads to its screen, and only a floor manager has People" {
  play(() => {
    ColdStore { ann, admin, .. } = open_store()
    tab = admin.open_tab("/account")
    for name in ["Floor", "Trucks", "Loads", "Lanes", "People"] {
      tab.click(css("nav a", text: name))
      expect tab.title() == name and tab.texts(css("nav [aria-current]")) == [name]
    }

    expect not ann.open_tab("/").is_visible("People")
  })
}

test "the tick stands on the line of its sentence, and clear of it" {
  play(() => {
    tab = open_store().ann.open_tab("/")
    tab.resize(each(320, 1400), 900)
    tick = tab.bounding_box(css("aside .empty svg"))
    words = tab.bounding_box(css("aside .empty span"))
    expect (tick.y + tick.height / 2.0 - words.y - words.height / 2.0).abs() < 1.0
    expect words.x - tick.x - tick.width >= 4.0
  })
}
