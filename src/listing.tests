import test_tabs { BrowserTab, css }
import server/scenarios { becomes_true, wait }
import ./cold_store { ColdStore, busy_monday, seen }
import ./main { play }

with scenarios, test_tabs

fn column(tab: BrowserTab, number: Int) -> List<Text> {
  tab.texts(css("tbody tr > :nth-child({number})"))
}

test "the table lists each load by its departure, with who is in its way" {
  play(() => {
    tab = busy_monday().ann.open_tab("/loads")
    expect column(tab, 1) == ["Aldi", "Spar", "Lidl", "Rewe", "Edeka"]
    expect column(tab, 2) == ["Bo", "Bo", "Ann", "Bo", "Ann"]
    expect column(tab, 3) == ["2", "2", "3", "4", "5"]
    expect column(tab, 4) == ["A", "C", "A", "A", "B"]
    expect column(tab, 5)[0] == "Mon 1 Mar 06:00" and column(tab, 6)[4] == "Tue 2 Mar 05:00"
    expect tab.texts(css("tbody .badge")) == [
      "Trapped behind 3", "Clear", "Trapped behind 4", "Blocks 1 load", "Blocks 1 load", "Clear",
    ]
  })
}

test "a planner can narrow the table to their own loads, and look back a day" {
  play(() => {
    store = busy_monday()
    wait(7h)
    tab = store.ann.open_tab("/loads")
    expect column(tab, 1) == ["Rewe", "Edeka"]
    tab.click("Only mine")
    expect column(tab, 1) == ["Edeka"]
    tab.click("Include the last 24 hours")
    expect column(tab, 1) == ["Lidl", "Edeka"]
  })
}

test "a planner follows a suggestion, and their colleague's screen shows it" {
  play(() => {
    ColdStore { ann, bo, .. } = busy_monday()
    (hers, his) = (ann.open_tab("/loads"), bo.open_tab("/loads"))
    expect column(his, 8) == ["", "", "Lane B saves 7", "Move to B saves 4", ""]
    hers.click("Move Lidl to lane B")
    expect hers.is_visible("Lidl is now in lane B.")
    expect becomes_true(5s, () => his.texts(css("tbody .badge")).all(it => it == "Clear"))
  })
}

test "a load that's locked or has rolled in gets no suggestion" {
  play(() => {
    ColdStore { ann, manager, .. } = busy_monday()
    rewe = ann.send(Server.listing.upcoming()).loads[3].load.id
    manager.send(Server.loads.set_locked(seen(manager, rewe), true))
    wait(2h)
    expect ann.send(Server.listing.upcoming()).loads.all(it => it.suggestion is none)
  })
}
