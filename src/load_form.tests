// The form for a load, on New load and on Change.
import test_tabs { css, open_blank_tab }
import server/scenarios { becomes_true, host, wait }
import ./account { sign_in_by_form }
import ./cold_store { ColdStore, busy_monday, changing, enter, fill_in, open_store, order, seen }
import ./main { play }
import ./listing
import ./loads

with scenarios, test_tabs

test "each lane's verdict follows what's typed" {
  play(() => {
    tab = busy_monday().ann.open_tab("/new-load")
    fill_in(tab, "Coop", 3, "15:00", "19:00")
    expect tab.texts(css(".verdict")) == ["6 trolleys to pull aside", "No room", "No room"]
    expect tab.texts(css(".offer small"))
      == ["Blocks Lidl (Ann), Rewe (Bo).", "2 places short", "1 place short"]

    tab.type("Leaves at", "18:00")
    expect tab.texts(css(".verdict"))
      == ["3 trolleys to pull aside", "Nothing to pull aside", "No room"]
    expect tab.texts(css(".offer:has(.badge) .lane-tag")) == ["B"]

    tab.type("Trolleys", "7")
    expect tab.has_text(css(".alert"), "No lane has room for all of these trolleys.")
  })
}

test "a load is saved in Dutch time and only once, wherever its planner is and whatever the network does" {
  play(() => {
    ColdStore { ann, b, .. } = open_store()
    tab = open_blank_tab()
    tab.set_time_zone("America/Bogota")
    tab.visit("/new-load")
    sign_in_by_form(tab, "ann", "a-password")
    fill_in(tab, "Coop", 3, "15:00", "19:00")
    tab.click("Lane B")
    tab.set_network(each(:ok, :lost_request(1), :lost_reply(1), :repeat(5s)))
    tab.click("Add to the plan")
    wait(45s)
    [only] = ann.send(Server.listing.upcoming()).loads else panic("there isn't just one load")
    expect ann.send(Server.loads.details(only.load.id)) == order("Coop", 3, b, "15:00", "19:00")
  })
}

test "a new load starts on the store's day, on a device whose clock is a day fast" {
  play(() => {
    (ann, laptop) = (open_store().ann, host("laptop"))
    laptop.move_clock(24h)
    laptop.run_function(() => {
      tab = ann.open_tab("/new-load")
      expect [tab.value("Arrives on"), tab.value("Leaves on")] == ["2027-03-01", "2027-03-01"]
    })
  })
}

test "a time that the clocks repeat means the first, unless the planner says otherwise" {
  play(() => {
    ann = open_store().ann
    tab = ann.open_tab("/new-load?day=2027-10-31")
    fill_in(tab, "Coop", 3, "02:40", "03:00")
    expect not tab.is_visible("Leaves after the clocks have gone back")
    expect not tab.is_checked("Arrives after the clocks have gone back")
    tab.type("Leaves at", "02:10")
    tab.click("Leaves after the clocks have gone back")
    tab.click("Lane B")
    tab.click("Add to the plan")

    // Changing something else leaves both times as they are.
    tab.click("Change")
    tab.type("Trolleys", "4")
    tab.click("Save")
    [only] = ann.send(Server.listing.upcoming()).loads else panic("there isn't just one load")
    placement = only.load.placement
    expect placement.trolleys == 4 and placement.stay.leaves - placement.stay.arrives == 30m
  })
}

test "mistakes are explained, and what was typed stays" {
  play(() => {
    tab = open_store().ann.open_tab("/new-load")
    fill_in(tab, "Coop", 0, "06:00", "05:00")
    tab.click("Add to the plan")
    expect tab.is_visible("Enter from 1 to 60 trolleys.")
    tab.type("Trolleys", "3")
    tab.click("Add to the plan")
    expect tab.is_visible("A load has to leave after it arrives.")
    tab.type("Leaves at", "09:00")
    tab.click("Lane A")
    tab.click("Add to the plan")
    expect tab.is_visible("That time has already passed.") and tab.value("Customer") == "Coop"
  })
}

test "a half-typed time is kept over a reload, and isn't saved" {
  play(() => {
    tab = open_store().ann.open_tab("/new-load")
    fill_in(tab, "Coop", 3, "15:00", "")
    tab.type("Leaves on", "2027-03-02")
    tab.reload()
    expect ["Arrives on", "Arrives at", "Leaves on", "Leaves at"].map(it => tab.value(it))
      == ["2027-03-01", "15:00", "2027-03-02", ""]
    tab.click("Add to the plan")
    expect tab.is_visible("This needs a day and a time.")
  })
}

test "of two planners who both see room in a lane, the second is told that it has gone" {
  play(() => {
    ColdStore { ann, bo, .. } = open_store()
    (hers, his) = (ann.open_tab("/new-load"), bo.open_tab("/new-load"))
    for tab in [hers, his] {
      fill_in(tab, "Coop", 3, "15:00", "19:00")
      tab.click("Lane C")
    }

    his.set_network(:late_request(2s))
    his.click("Add to the plan")
    hers.click("Add to the plan")
    expect becomes_true(10s, () => {
      his.is_visible("Lane C has room for only 1 of these trolleys on Mon 1 Mar 15:00.")
    })

    expect ann.send(Server.listing.upcoming()).loads.map(it => it.planner) == ["Ann"]
  })
}

test "a planner's edit keeps what the floor manager changed meanwhile" {
  play(() => {
    ColdStore { ann, admin, a, b, .. } = open_store()
    id = enter(ann, order("Lidl", 2, a, "14:00", "16:00"))
    tab = ann.open_tab("/loads/{id}/edit")
    tab.type("Trolleys", "5")
    _ = admin.send(changing(admin, id, order("Lidl", 2, b, "14:00", "16:00")))
    expect becomes_true(5s, () => tab.is_checked("Lane B"))

    // The first press only points out the other change.
    tab.click("Save")
    expect ann.send(Server.loads.details(id)).trolleys == 2
    tab.click("Save")
    expect ann.send(Server.loads.details(id)) == order("Lidl", 5, b, "14:00", "16:00")
  })
}

test "a load that has rolled in is moved as of now, and so stands in front" {
  play(() => {
    ColdStore { ann, a, b, .. } = busy_monday()
    id = enter(ann, order("Coop", 2, b, "05:00", "13:30"))
    tab = ann.open_tab("/loads/{id}/edit")
    tab.click("They move now")
    expect tab.texts(css(".offer small"))[0] == "Blocks Aldi (Bo). Trapped behind Lidl (Ann)."
    tab.click("Lane A")
    tab.click("Save")
    expect ann.send(Server.loads.details(id)) == order("Coop", 2, a, "10:00", "13:30")
  })
}

test "an offer names a load's planner, even after the floor manager has locked it" {
  play(() => {
    ColdStore { ann, bo, admin, a, .. } = open_store()
    aldi = enter(bo, order("Aldi", 2, a, "11:00", "13:00"))
    admin.send(Server.loads.set_locked(seen(admin, aldi), true))
    tab = ann.open_tab("/new-load")
    fill_in(tab, "Coop", 1, "12:00", "17:00")
    expect tab.texts(css(".offer small"))[0] == "Blocks Aldi (Bo)."
  })
}

test "a load that would be trapped beside another is told so, though it adds no work" {
  play(() => {
    tab = busy_monday().ann.open_tab("/new-load")
    fill_in(tab, "Coop", 1, "13:00", "17:00")
    expect tab.texts(css(".verdict"))[0] == "Nothing more to pull aside"
    expect tab.texts(css(".offer small"))[0].starts_with("Trapped behind Rewe (Bo).")
    expect tab.texts(css(".offer:has(.badge) .lane-tag")) == ["B"]
  })
}
