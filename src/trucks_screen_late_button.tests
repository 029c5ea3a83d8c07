// "30 min late" on the floor's sheet, mostly on the day that `late_monday` describes.
import test_tabs { BrowserTab, css }
import server/scenarios { becomes_true, move_clock, wait }
import ./cold_store {
  ColdStore, LateDay, departures_of, enter, floor_count, late_monday, lidl_late, open_store, order,
  put_off, putting_off, seen,
}
import ./loads
import ./main { play }

with scenarios, test_tabs

fn press(tab: BrowserTab, load: Str) { tab.click("30 min late: {load}") }

fn with_buttons(tab: BrowserTab) -> List<Text> { tab.texts(css(".leaving:has(button) a")) }

test "a truck is put off once for each yes, and the screen says if that makes more work" {
  play(() => {
    ann = late_monday().store.ann
    (floor, tab) = (ann.open_tab("/"), ann.open_tab("/trucks"))
    expect floor_count(floor) == "0 trolleys"
    press(tab, "Lidl in lane A")
    expect tab.is_visible("Put off Lidl from 15:00 to 15:30?")
    tab.set_network(each(:ok, :lost_reply(1), :repeat(5s)), only: "/_calls/trucks/put_off")
    tab.click("Yes")
    expect becomes_true(30s, () => {
      tab.is_visible("Lidl now leaves at 15:30. That means 3 more trolleys to pull aside.")
    })

    wait(10s)
    expect departures_of(ann) == lidl_late and floor_count(floor) == "3 trolleys"
    expect tab.texts(css(".departure time")) == ["15:00", "15:15", "15:30", "15:30", "17:00"]

    tab.set_network(:ok)
    put_off(tab, "Lidl in lane A")
    expect tab.is_visible("Lidl now leaves at 16:00.")
  })
}

test "a floor manager puts off a planner's truck, and a rise is counted over the whole store" {
  play(() => {
    LateDay { store, rewe, .. } = late_monday()
    (his, hers) = (store.admin.open_tab("/trucks"), store.ann.open_tab("/trucks"))
    put_off(his, "Rewe in lane A")
    expect his.is_visible("Rewe now leaves at 15:30. That means 3 more trolleys to pull aside.")
    expect departures_of(store.ann)
      == ["A Lidl 15:00", "A Rewe 15:30", "B Aldi 15:15", "B Lidl 15:00", "C Lidl 17:00"]
    his.visit("/loads/{rewe}")
    expect his.has_text(css(".last-change"), "Last changed by Admin,")

    put_off(hers, "Lidl in lane B")
    expect hers.is_visible("Lidl now leaves at 15:30.")
  })
}

test "a delay that makes less work is told without a figure" {
  play(() => {
    ColdStore { ann, a, .. } = open_store()
    _ = enter(ann, order("Lidl", 4, a, "08:00", "15:00"))
    _ = enter(ann, order("Rewe", 3, a, "09:00", "15:15"))
    expect floor_count(ann.open_tab("/")) == "3 trolleys"
    tab = ann.open_tab("/trucks")
    put_off(tab, "Lidl in lane A")
    expect tab.is_visible("Lidl now leaves at 15:30.")
    expect floor_count(ann.open_tab("/")) == "0 trolleys"
  })
}

test "the question and its answer have the pressed load's own spelling" {
  play(() => {
    ann = late_monday(customer_in_b: "LIDL").store.ann
    tab = ann.open_tab("/trucks")
    press(tab, "LIDL in lane B")
    expect tab.is_visible("Put off LIDL from 15:00 to 15:30?")
    tab.click("Yes")
    expect tab.is_visible("LIDL now leaves at 15:30. That means 3 more trolleys to pull aside.")
  })
}

test "no changes nothing, and nor does yes once someone else has put the truck off" {
  play(() => {
    LateDay { store, lidl_b, .. } = late_monday()
    (tab, before) = (store.ann.open_tab("/trucks"), departures_of(store.ann))
    press(tab, "Lidl in lane A")
    tab.click("No")
    expect departures_of(store.ann) == before

    press(tab, "Lidl in lane A")
    _ = store.admin.send(putting_off(store.admin, lidl_b))
    wait(each(0s, 10s))  // The sheet behind the question may have caught up, or not.
    expect tab.is_visible("Put off Lidl from 15:00 to 15:30?")
    tab.click("Yes")
    expect tab.is_visible("This truck's time has already changed.")
    expect departures_of(store.ann) == lidl_late
  })
}

test "a yes is still about the pressed load when another has taken its row" {
  play(() => {
    ColdStore { ann, bo, c, .. } = late_monday().store
    tab = ann.open_tab("/trucks")
    press(tab, "Lidl in lane A")
    _ = enter(bo, order("Spar", 1, c, "12:00", "13:00"))
    expect becomes_true(10s, () => tab.count(css(".departure")) == 5)
    tab.click("Yes")
    expect tab.is_visible("Lidl now leaves at 15:30. That means 3 more trolleys to pull aside.")
    expect departures_of(ann) == lidl_late + ["C Spar 13:00"]
  })
}

test "a truck whose time has passed is put off from its planned time, and not from now" {
  play(() => {
    ann = late_monday().store.ann
    move_clock(5h + 40m)
    put_off(ann.open_tab("/trucks"), "Lidl in lane A")
    expect departures_of(ann) == lidl_late
  })
}

test "a load's button goes once it's history" {
  play(() => {
    ann = late_monday().store.ann
    move_clock(29h + 1m)
    tab = ann.open_tab("/trucks?day=2027-03-01")
    expect tab.count(css(".leaving")) == 5 and with_buttons(tab) == ["Aldi", "Lidl"]
    expect tab.is_visible("30 min late: Lidl in lane C")
  })
}

test "there's a button only for a load that the reader may change, and a refusal says why" {
  play(() => {
    LateDay { store, lidl_b, .. } = late_monday()
    ColdStore { ann, bo, admin, c, .. } = store
    _ = enter(bo, order("Spar", 1, c, "12:00", "13:00"))
    admin.send(Server.loads.set_locked(seen(admin, lidl_b), true))
    expect with_buttons(bo.open_tab("/trucks")) == ["Spar"]
    expect with_buttons(admin.open_tab("/trucks")) == ["Spar", "Rewe", "Lidl", "Aldi", "Lidl"]

    tab = ann.open_tab("/trucks")
    put_off(tab, "Lidl in lane A")
    expect tab.is_visible(
      "Nothing was put off, since this truck also takes a load from lane B. That load is locked. Ask the floor manager to unlock it."
    )
  })
}

test "a truck that's put off past midnight moves to the next day's sheet" {
  play(() => {
    ColdStore { ann, a, .. } = open_store()
    _ = enter(ann, order("Spar", 2, a, "20:00", "23:45"))
    tab = ann.open_tab("/trucks")
    put_off(tab, "Spar in lane A")
    expect tab.is_visible("Spar now leaves at 00:15.") and tab.count(css(".departure")) == 0
    tab.click("Day after")
    expect tab.texts(css(".departure time")) == ["00:15"]
  })
}

test "a rise counts even if it falls on another day, and one trolley is one" {
  play(() => {
    ColdStore { ann, bo, a, .. } = open_store()
    _ = enter(bo, order("Aldi", 2, a, "19:00", "03-02 00:05"))
    _ = enter(ann, order("Spar", 1, a, "20:00", "23:45"))
    tab = ann.open_tab("/trucks")
    put_off(tab, "Spar in lane A")
    expect tab.is_visible("Spar now leaves at 00:15. That means 1 more trolley to pull aside.")
  })
}

test "the minutes are real ones on the nights when the clocks change" {
  play(() => {
    (eve, day, was, later) =
      each(("03-27", "03-28", "01:45", "03:15"), ("10-30", "10-31", "02:45", "02:15"))
    ColdStore { ann, a, .. } = open_store()
    id = enter(ann, order("Spar", 2, a, "{eve} 20:00", "{day} {was}"))
    planned = seen(ann, id).value.placement.stay.leaves
    tab = ann.open_tab("/trucks?day=2027-{day}")
    press(tab, "Spar in lane A")
    expect tab.is_visible("Put off Spar from {was} to {later}?")
    tab.click("Yes")
    expect tab.texts(css(".departure time")) == [later]
    expect seen(ann, id).value.placement.stay.leaves - planned == 30m
  })
}

test "the button isn't printed" {
  play(() => {
    tab = late_monday().store.ann.open_tab("/trucks")
    expect tab.is_visible("30 min late: Aldi in lane B")
    tab.set_printing(true)
    expect not tab.is_visible("30 min late: Aldi in lane B") and tab.is_visible("Aldi")
  })
}
