import test_tabs { BrowserTab, css }
import server/scenarios { becomes_true, wait }
import ./cold_store { ColdStore, busy_monday, enter, open_store, order, seen }
import ./main { play }

with scenarios, test_tabs

fn column(tab: BrowserTab, number: Int) -> List<Text> {
  tab.texts(css("tbody tr > :nth-child({number})"))
}

test "the table lists each load by its departure, with who is in its way" {
  play(() => {
    tab = busy_monday().ann.open_tab("/loads")
    expect column(tab, 1) == ["Aldi", "Spar", "Lidl", "Rewe", "Edeka"]
    expect column(tab, 2) == ["Bo", "Bo", "Ann", "Bo", "Ann"]
    expect column(tab, 3) == ["2", "2", "3", "4", "5"]
    expect column(tab, 4) == ["A", "C", "A", "A", "B"]
    expect column(tab, 5)[0] == "Mon 1 Mar 06:00" and column(tab, 6)[4] == "Tue 2 Mar 05:00"
    expect tab.texts(css("tbody .badge")) == [
      "Trapped behind 3", "Clear", "Trapped behind 4", "Blocks 1 load", "Blocks 1 load", "Clear",
    ]
  })
}

test "a planner can narrow the table to their own loads, and look back a day" {
  play(() => {
    store = busy_monday()
    wait(7h)
    tab = store.ann.open_tab("/loads")
    expect column(tab, 1) == ["Rewe", "Edeka"]
    tab.click("Only mine")
    expect column(tab, 1) == ["Edeka"]
    tab.click("Include the last 24 hours")
    expect column(tab, 1) == ["Lidl", "Edeka"]
  })
}

test "a planner follows a suggestion, and their colleague's screen shows it" {
  play(() => {
    ColdStore { ann, bo, .. } = busy_monday()
    (hers, his) = (ann.open_tab("/loads"), bo.open_tab("/loads"))
    expect column(his, 8) == ["", "", "Lane B saves 7", "Move to B saves 4", ""]
    hers.click("Move Lidl to lane B")
    expect hers.is_visible("Lidl is now in lane B.")
    expect becomes_true(5s, () => his.texts(css("tbody .badge")).all(it => it == "Clear"))
  })
}

test "of two planners who follow suggestions for one hold-up, the second doesn't make a new one" {
  play(() => {
    ColdStore { ann, bo, a, b, .. } = open_store()
    _ = enter(ann, order("Lidl", 5, a, "12:00", "17:00"))
    _ = enter(bo, order("Rewe", 4, a, "14:00", "18:00"))
    _ = enter(bo, order("Spar", 1, b, "15:00", "19:00"))
    (hers, his) = (ann.open_tab("/loads"), bo.open_tab("/loads"))
    expect column(hers, 8) == ["Move to B saves 3", "Lane C saves 4", ""]

    hers.set_network(:late_request(2s), only: "/_calls/loads/move")
    hers.click("Move Lidl to lane B")
    his.click("Move Rewe to lane C")
    wait(10s)
    expect his.texts(css("tbody .badge")) == ["Clear", "Clear", "Clear"]
    expect hers.has_text(
      css("#notices"),
      "Lane A has just changed, and the move would now mean pulling 1 more trolley aside. The load wasn't moved.",
    )
  })
}

test "a load that's locked or has rolled in gets no suggestion" {
  play(() => {
    ColdStore { ann, manager, .. } = busy_monday()
    rewe = ann.send(Server.listing.upcoming()).loads[3].load.id
    manager.send(Server.loads.set_locked(seen(manager, rewe), true))
    wait(2h)
    expect ann.send(Server.listing.upcoming()).loads.all(it => it.suggestion is none)
  })
}
