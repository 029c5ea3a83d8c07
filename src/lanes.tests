import test_tabs { css }
import server/scenarios { anonymous }
import ./account { joined, signed_in }
import ./main { play }

with scenarios

test "a floor manager adds lanes, which are listed by name" with test_tabs {
  play(() => {
    tab = signed_in("admin").open_tab("/lanes")
    expect tab.is_visible("There are no lanes yet.")
    for (name, length) in [("B10", "8"), ("B2", "12"), ("A", "0")] {
      tab.type("Name", name)
      tab.type("Length", length)
      tab.click("Add lane")
    }

    expect tab.texts(css(".lane-name")) == ["A", "B2", "B10"]
    expect tab.texts(css(".lane-length")) == ["Closed", "12 trolleys", "8 trolleys"]
  })
}

test "a name that's taken and a length that's too long are explained" with test_tabs {
  play(() => {
    manager = signed_in("admin")
    _ = manager.send(Server.lanes.add(LaneDetails { name: "A", length: 5 }))
    tab = manager.open_tab("/lanes")
    tab.type("Name", " a")
    tab.type("Length", "61")
    tab.click("Add lane")
    expect tab.is_visible("Enter a length from 0 to 60 trolleys.")
    tab.type("Length", "6")
    tab.click("Add lane")
    expect tab.is_visible("There's already a lane A.")
  })
}

test "a planner can't add a lane, and a visitor can't list them" with test_tabs {
  play(() => {
    ann = joined("ann")
    expect not ann.open_tab("/lanes").is_visible("Add lane")
    expect ann.send(Server.lanes.add(LaneDetails { name: "A", length: 5 })) fails e
      and e.kind is :forbidden
    expect anonymous().send(Server.lanes.list()) fails e and e.kind is :signed_out
  })
}
