// The table on Loads, mostly on the day that `busy_monday` describes.
import test_tabs { BrowserTab, css }
import server/scenarios { becomes_true, wait }
import ../share/store_time { wall_time }
import ./cold_store { ColdStore, at, busy_monday, enter, open_store, order, seen }
import ./listing
import ./loads { LoadDetails }
import ./main { play }

with scenarios, test_tabs

fn column(tab: BrowserTab, number: Int) -> List<Text> {
  tab.texts(css("tbody tr > :nth-child({number})"))
}

test "the table lists each load by its departure, with who is in its way" {
  play(() => {
    tab = busy_monday().ann.open_tab("/loads")
    expect column(tab, 1) == ["Aldi", "Spar", "Lidl", "Rewe", "Edeka"]
    expect column(tab, 2) == ["Bo", "Bo", "Ann", "Bo", "Ann"]
    expect column(tab, 3) == ["2", "2", "3", "4", "5"]
    expect column(tab, 4) == ["A", "C", "A", "A", "B"]
    expect column(tab, 5)[0] == "Mon 1 Mar 06:00" and column(tab, 6)[4] == "Tue 2 Mar 05:00"
    expect tab.texts(css("tbody .badge")) == [
      "Trapped behind 3", "Clear", "Trapped behind 4", "Blocks 1 load", "Blocks 1 load", "Clear",
    ]
  })
}

test "a planner can narrow the table to their own loads, and look back a day" {
  play(() => {
    store = busy_monday()
    wait(7h)
    tab = store.ann.open_tab("/loads")
    expect column(tab, 1) == ["Rewe", "Edeka"]
    tab.click("Only mine")
    expect column(tab, 1) == ["Edeka"]
    tab.click("Include the last 24 hours")
    expect column(tab, 1) == ["Lidl", "Edeka"]
  })
}

test "a planner follows a suggestion, and their colleague's screen shows it" {
  play(() => {
    ColdStore { ann, bo, .. } = busy_monday()
    (hers, his) = (ann.open_tab("/loads"), bo.open_tab("/loads"))
    expect column(his, 8) == ["", "", "Lane B saves 7", "Move to B saves 4", ""]
    hers.click("Move Lidl to lane B")
    expect hers.is_visible("Lidl is now in lane B.")
    expect becomes_true(5s, () => his.texts(css("tbody .badge")).all(it => it == "Clear"))
  })
}

test "of two planners who follow suggestions for one hold-up, the second doesn't make a new one" {
  play(() => {
    ColdStore { ann, bo, a, b, .. } = open_store()
    _ = enter(ann, order("Lidl", 5, a, "12:00", "17:00"))
    _ = enter(bo, order("Rewe", 4, a, "14:00", "18:00"))
    _ = enter(bo, order("Spar", 1, b, "15:00", "19:00"))
    (hers, his) = (ann.open_tab("/loads"), bo.open_tab("/loads"))
    expect column(hers, 8) == ["Move to B saves 3", "Lane C saves 4", ""]

    hers.set_network(:late_request(2s), only: "/_calls/loads/move")
    hers.click("Move Lidl to lane B")
    his.click("Move Rewe to lane C")
    wait(10s)
    expect his.texts(css("tbody .badge")) == ["Clear", "Clear", "Clear"]
    expect hers.has_text(
      css("#notices"),
      "Lane A has just changed, and the move would now mean pulling 1 more trolley aside. The load wasn't moved.",
    )
  })
}

test "a load that's locked or has rolled in gets no suggestion" {
  play(() => {
    ColdStore { ann, admin, .. } = busy_monday()
    rewe = ann.send(Server.listing.upcoming()).loads[3].load.id
    admin.send(Server.loads.set_locked(seen(admin, rewe), true))
    wait(2h)
    expect ann.send(Server.listing.upcoming()).loads.all(it => it.suggestion is none)
  })
}

test "a store that isn't busy has every load at once, however far ahead" {
  play(() => {
    ColdStore { ann, a, .. } = busy_monday()
    _ = enter(ann, order("Coop", 1, a, "12-24 08:00", "12-24 12:00"))
    tab = ann.open_tab("/loads")
    expect column(tab, 1).size == 6 and tab.count(css(".days-shown")) == 0
  })
}

test "a later first day leaves out the loads that have gone by then, and Earlier brings them back" {
  play(() => {
    ColdStore { ann, a, b, .. } = open_store()
    _ = enter(ann, order("Lidl", 3, a, "12:00", "17:00"))
    _ = enter(ann, order("Edeka", 5, b, "18:00", "03-02 05:00"))
    tab = ann.open_tab("/loads?from=2027-03-02")
    days = css(".days-shown p")
    expect column(tab, 1) == ["Edeka"] and tab.is_disabled("Later")
    expect tab.has_text(days, "These are the loads in the store from Tuesday 2 March 2027 on.")
    tab.click("Earlier")
    expect column(tab, 1) == ["Lidl", "Edeka"] and tab.count(days) == 0
  })
}

const most_at_once = 8000

fn found(tab: BrowserTab, customer: Str) -> List<Text> {
  tab.type(css("input[type=search]"), customer)
  wait(1s)
  tab.texts(css("tbody :is(a, .badge, button)"))
}

test "a busy store has a month at a time, which says its days and has true figures at its ends" {
  set_time_limit(3m)
  play(() => {
    ColdStore { ann, a, c, .. } = open_store()
    _ = enter(ann, order("Coop March", 2, a, "03-31 23:59", "04-01 09:00"))
    _ = enter(ann, order("Coop April", 5, a, "04-01 00:00", "04-01 12:00"))
    _ = enter(ann, order("Coop Winter", 1, a, "12-24 08:00", "12-24 12:00"))
    for i in 0..most_at_once {
      arrives = (at("04-02 00:00").moment() else never) + 30m * i
      (from, to) = (wall_time(arrives), wall_time(arrives + 30m))
      _ = enter(ann, LoadDetails {
        customer: "Filler",
        trolleys: 1,
        arrives: from,
        leaves: to,
        lane_id: c,
      })
    }

    tab = ann.open_tab("/loads")
    days = css(".days-shown p")
    expect tab.has_text(days, "from Monday 1 March 2027 to Wednesday 31 March 2027.")
    expect found(tab, "Coop") == ["Coop March", "Trapped behind 5", "Move to C"]
    expect tab.is_disabled("Earlier")

    tab.click("Later")
    expect tab.has_text(days, "from Thursday 1 April 2027 to Saturday 1 May 2027.")
    expect column(tab, 1) == ["Coop March", "Coop April"]

    // What's left is few enough to show at once.
    tab.click("Later")
    expect tab.has_text(days, "from Sunday 2 May 2027 on.") and tab.is_disabled("Later")
    expect column(tab, 1) == ["Coop Winter"]

    tab.type("First day", "2027-03-20")
    expect tab.has_text(days, "from Saturday 20 March 2027 to Monday 19 April 2027.")
    tab.click("Earlier")
    expect tab.has_text(days, "from Monday 1 March 2027 to") and tab.is_disabled("Earlier")
    expect tab.value("First day") == "2027-03-01"
  })
}
