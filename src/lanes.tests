import test_tabs { css }
import server/scenarios { anonymous, move_clock, wait }
import ./account { joined, signed_in }
import ./cold_store { ColdStore, enter, open_store, order, refusal }
import ./main { play }
import ./loads
import ./people { invited }

with scenarios

test "a floor manager adds lanes, which are listed by name" with test_tabs {
  play(() => {
    tab = signed_in("admin").open_tab("/lanes")
    expect tab.is_visible("There are no lanes yet.")
    for (name, length) in [("B10", "8"), ("B2", "12"), ("A", "0")] {
      tab.type("Name", name)
      tab.type("Length", length)
      tab.click("Add lane")
    }

    expect tab.texts(css(".lane-name")) == ["A", "B2", "B10"]
    expect tab.texts(css(".lane-length")) == ["Closed", "12 trolleys", "8 trolleys"]
  })
}

test "a name that's taken and a length that's too long are explained" with test_tabs {
  play(() => {
    admin = signed_in("admin")
    _ = admin.send(Server.lanes.add(LaneDetails { name: "A", length: 5 }))
    tab = admin.open_tab("/lanes")
    tab.type("Name", " a")
    tab.type("Length", "61")
    tab.click("Add lane")
    expect tab.is_visible("Enter a length from 0 to 60 trolleys.")
    tab.type("Length", "6")
    tab.click("Add lane")
    expect tab.is_visible("There's already a lane A.")
  })
}

test "a planner can't add a lane, and a visitor can't list them" with test_tabs {
  play(() => {
    ann = joined("ann")
    expect not ann.open_tab("/lanes").is_visible("Add lane")
    expect ann.send(Server.lanes.add(LaneDetails { name: "A", length: 5 })) fails e
      and e.kind is :forbidden
    expect anonymous().send(Server.lanes.list()) fails e and e.kind is :signed_out
  })
}

test "a lane can't be made shorter than the loads that are planned in it" with test_tabs {
  play(() => {
    ColdStore { ann, bo, admin, a, .. } = open_store()
    _ = enter(ann, order("Lidl", 4, a, "03-02 06:00", "03-02 16:00"))
    _ = enter(bo, order("Aldi", 3, a, "03-02 09:00", "03-02 12:00"))
    tab = admin.open_tab("/lanes")
    tab.click("Change lane A")
    tab.type("New length", "6")
    tab.click("Save")
    expect tab.is_visible("It has to hold 7 trolleys on Tue 2 Mar 09:00. Move some loads first.")
    tab.type("New length", "7")
    tab.type("New name", "D")
    tab.click("Save")
    expect tab.texts(css(".lane-name")) == ["B", "C", "D"]
    expect tab.texts(css(".lane-length")) == ["6 trolleys", "4 trolleys", "7 trolleys"]
  })
}

test "a lane that was full can be closed later, and its past keeps the old length" {
  play(() => {
    ColdStore { ann, admin, c, .. } = open_store()
    _ = enter(ann, order("Lidl", 4, c, "06:00", "11:00"))
    wait(2h)
    (was, closed) = (LaneDetails { name: "C", length: 4 }, LaneDetails { name: "C", length: 0 })
    expect ann.send(Server.lanes.update(c, Edit.of(was, closed))) fails e and e.kind is :forbidden
    _ = admin.send(Server.lanes.update(c, Edit.of(was, closed)))
    expect refusal(ann, Server.loads.add(order("Aldi", 1, c, "11:00", "13:00")))
      == "Lane C has room for none of these trolleys on Mon 1 Mar 12:00."
  })
}

test "a new length counts from the very minute of its save" {
  play(() => {
    ColdStore { ann, admin, c, .. } = open_store()
    _ = enter(ann, order("Lidl", 4, c, "06:00", "10:37"))
    closing = Edit.of(LaneDetails { name: "C", length: 4 }, LaneDetails { name: "C", length: 0 })
    wait(36m + 30s)
    expect refusal(admin, Server.lanes.update(c, closing))
      == "It has to hold 4 trolleys on Mon 1 Mar 10:36. Move some loads first."
    wait(1m)
    expect refusal(admin, Server.lanes.update(c, closing)) == ""
  })
}

test "a lane is shortened at once, even after the server's clock was put back" {
  play(() => {
    ColdStore { ann, admin, a, .. } = open_store()
    _ = enter(ann, order("Lidl", 2, a, "06:00", "18:00"))
    [ten, eight, three] = [10, 8, 3].map(length => LaneDetails { name: "A", length }) else never
    move_clock(3h)
    _ = admin.send(Server.lanes.update(a, Edit.of(ten, eight)))
    move_clock(-3h)
    _ = admin.send(Server.lanes.update(a, Edit.of(eight, three)))
    expect refusal(ann, Server.loads.add(order("Aldi", 2, a, "11:00", "12:00")))
      == "Lane A has room for only 1 of these trolleys on Mon 1 Mar 11:00."
  })
}

test "only a lane with no loads can be removed" with test_tabs {
  play(() => {
    ColdStore { ann, admin, a, b, .. } = open_store()
    _ = enter(ann, order("Lidl", 4, a, "14:00", "16:00"))
    expect refusal(admin, Server.lanes.remove(a, Seen.of(LaneDetails { name: "A", length: 10 })))
      == "That lane has loads, past or planned. To close it, set its length to 0."
    expect ann.send(Server.lanes.remove(b, Seen.of(LaneDetails { name: "B", length: 6 }))) fails e
      and e.kind is :forbidden

    tab = admin.open_tab("/lanes")
    expect not tab.is_visible("Remove lane A")
    tab.click("Remove lane B")
    tab.click("Remove")
    expect tab.texts(css(".lane-name")) == ["A", "C"]
  })
}

test "a lane that has loads is lengthened from now on, and not for earlier hours" {
  play(() => {
    ColdStore { ann, b, .. } = open_store()
    _ = enter(ann, order("Lidl", 6, b, "08:00", "15:00"))
    longer = Edit.of(LaneDetails { name: "B", length: 6 }, LaneDetails { name: "B", length: 8 })
    _ = invited("Flo", :manager).0.send(Server.lanes.update(b, longer))
    expect refusal(ann, Server.loads.add(order("Aldi", 2, b, "09:00", "14:00")))
      == "Lane B has room for none of these trolleys on Mon 1 Mar 09:00."
    expect refusal(ann, Server.loads.add(order("Aldi", 2, b, "10:00", "14:00"))) == ""
  })
}

test "a new lane's mistyped length is put right for earlier hours too" {
  play(() => {
    ColdStore { ann, admin, c, .. } = open_store()
    (typo, meant) = (LaneDetails { name: "C", length: 4 }, LaneDetails { name: "C", length: 14 })
    _ = admin.send(Server.lanes.update(c, Edit.of(typo, meant)))
    expect refusal(ann, Server.loads.add(order("Lidl", 14, c, "06:00", "13:00"))) == ""
  })
}
