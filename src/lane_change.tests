// Moving trolleys that are standing in the store. A move is entered when it happens, or afterwards.
import test_tabs { BrowserTab, css }
import server/scenarios { TestClient, becomes_true, host, move_clock, wait }
import ./cold_store { ColdStore, changing, enter, open_store, order, refusal, seen }
import ./main { play }
import ./loads

with scenarios, test_tabs

const standing_in_b = "These trolleys are standing in lane B. Enter their move when it happens."
const rolled_in = "These trolleys have already rolled in. Once they've moved, set their arrival to when they entered the new lane."

// Ann's six trolleys for Lidl fill lane B from 08:00 to 18:00. This also returns their load's id.
fn lidl_in_b() -> (ColdStore, Text) {
  store = open_store()
  lidl = enter(store.ann, order("Lidl", 6, store.b, "08:00", "18:00"))
  (store, lidl)
}

fn save_in(form: BrowserTab, lane: Str, arrives: Str) {
  form.type("Arrives at", arrives)
  form.click("Lane {lane}")
  form.click("Save")
}

// How full Floor shows lanes A, B and C to be now.
fn taken(client: TestClient) -> List<Text> { client.open_tab("/").texts(css(".taken")) }

test "a move for later is refused, so the trolleys stay on the floor and keep their places" {
  play(() => {
    (ColdStore { ann, bo, b, .. }, lidl) = lidl_in_b()
    form = ann.open_tab("/loads/{lidl}/edit")
    save_in(form, "A", "13:00")
    expect taken(bo) == ["0/10", "6/6", "0/4"]
    expect refusal(bo, Server.loads.add(order("Aldi", 6, b, "11:00", "16:00")))
      == "Lane B has room for none of these trolleys on Mon 1 Mar 11:00."

    expect form.is_visible(standing_in_b)
    expect form.value("Arrives at") == "13:00" and form.is_checked("Lane A")
    expect ann.send(Server.loads.details(lidl)) == order("Lidl", 6, b, "08:00", "18:00")
  })
}

test "a floor manager can't move a load for later either, even by a minute" {
  play(() => {
    (ColdStore { admin, a, .. }, lidl) = lidl_in_b()
    expect refusal(admin, changing(admin, lidl, order("Lidl", 6, a, "10:01", "18:00")))
      == standing_in_b
  })
}

test "trolleys that move now stand at the entrance of their new lane" {
  play(() => {
    (ColdStore { ann, bo, a, .. }, lidl) = lidl_in_b()
    _ = enter(bo, order("Rewe", 3, a, "09:00", "12:00"))
    form = ann.open_tab("/loads/{lidl}/edit")
    form.click("They move now")
    form.click("Lane A")
    form.click("Save")

    floor = bo.open_tab("/")
    expect floor.texts(css(".taken")) == ["9/10", "0/6", "0/4"]
    expect floor.texts(css("[aria-label='Lane A'] .load b")) == ["Lidl", "Rewe"]
    expect floor.texts(css(".hold-up :is(.link, .badge)")) == ["12:00 · lane A", "6 to pull aside"]
  })
}

test "a move can be entered afterwards, with an arrival that's later than the old one" {
  play(() => {
    (ColdStore { ann, a, .. }, lidl) = lidl_in_b()
    for (arrives, message) in [("07:59", rolled_in), ("08:00", rolled_in), ("09:30", "")] {
      expect refusal(ann, changing(ann, lidl, order("Lidl", 6, a, arrives, "18:00"))) == message
    }

    expect ann.send(Server.loads.details(lidl)) == order("Lidl", 6, a, "09:30", "18:00")
  })
}

test "a wrong lane can be put right within the minute, and after that it takes a new arrival" {
  play(() => {
    (ColdStore { ann, a, b, .. }, lidl) = lidl_in_b()
    for (pause, lane, arrives, message) in [
      (0s, a, "10:00", ""),
      (50s, b, "09:59", rolled_in),
      (0s, b, "10:00", ""),
      (10s, a, "10:00", rolled_in),
      (0s, a, "10:01", ""),
    ] {
      wait(pause)
      expect refusal(ann, changing(ann, lidl, order("Lidl", 6, lane, arrives, "18:00"))) == message
    }
  })
}

test "a load's buttons move it in the minute that it rolls in, and no later" {
  play(() => {
    ColdStore { ann, a, b, .. } = open_store()
    id = enter(ann, order("Lidl", 6, b, "10:00", "18:00"))
    tab = ann.open_tab("/loads/{id}")
    tab.click("Move Lidl to lane A")
    expect ann.send(Server.loads.details(id)) == order("Lidl", 6, a, "10:00", "18:00")

    wait(1m)
    expect becomes_true(5s, () => tab.count(css(".offer")) == 0)
    expect refusal(ann, Server.loads.move(seen(ann, id), b, 0)) == rolled_in
  })
}

test "an arrival that's put off in the same lane means that the trolleys are still to come" {
  play(() => {
    (ColdStore { ann, a, .. }, lidl) = lidl_in_b()
    form = ann.open_tab("/loads/{lidl}/edit")
    save_in(form, "B", "13:00")
    expect taken(ann) == ["0/10", "0/6", "0/4"]
    form.click("Move Lidl to lane A")
    expect ann.send(Server.loads.details(lidl)) == order("Lidl", 6, a, "13:00", "18:00")
  })
}

test "trolleys move at the store's minute, on a device that's five minutes fast" {
  play(() => {
    (ColdStore { ann, a, .. }, lidl) = lidl_in_b()
    laptop = host("laptop")
    laptop.move_clock(5m)
    laptop.run_function(() => {
      form = ann.open_tab("/loads/{lidl}/edit")
      form.click("They move now")
      expect form.value("Arrives at") == "10:00"
      form.click("Lane A")
      form.click("Save")
    })

    expect ann.send(Server.loads.details(lidl)) == order("Lidl", 6, a, "10:00", "18:00")
  })
}

test "trolleys move at the minute of the press, even if the form's updates are late" {
  play(() => {
    (ColdStore { ann, .. }, lidl) = lidl_in_b()
    form = ann.open_tab("/loads/{lidl}/edit")
    wait(45s)
    form.set_network(:late_reply(25s), only: "/_calls/live")
    wait(17s)
    form.click("They move now")
    expect form.value("Arrives at") == "10:01" and not form.is_visible("No move for later")
  })
}

test "trolleys that move in the hour that the clocks repeat stay on the floor" {
  play(() => {
    move_clock(24h * 243 + 16h + 30m)  // to the second 02:30 on 31 October
    ColdStore { ann, a, b, .. } = open_store()
    lidl = enter(ann, order("Lidl", 6, b, "10-31 01:00", "10-31 06:00"))
    form = ann.open_tab("/loads/{lidl}/edit")
    form.click("They move now")
    form.click("Lane A")
    form.click("Save")
    var moved = order("Lidl", 6, a, "10-31 02:30", "10-31 06:00")
    moved.arrives.is_second = true
    expect ann.send(Server.loads.details(lidl)) == moved
    expect taken(ann) == ["6/10", "0/6", "0/4"]
  })
}

test "trolleys that move in the repeated hour stand in front of those that came in the hour before" {
  play(() => {
    move_clock(24h * 243 + 16h + 10m)  // to the second 02:10 on 31 October
    ColdStore { ann, bo, a, b, .. } = open_store()
    lidl = enter(ann, order("Lidl", 6, b, "10-31 01:00", "10-31 08:00"))
    _ = enter(bo, order("Rewe", 3, a, "10-31 02:45", "10-31 06:00"))  // 25 minutes ago
    form = ann.open_tab("/loads/{lidl}/edit")
    form.click("They move now")
    form.click("Lane A")
    form.click("Save")

    floor = bo.open_tab("/")
    expect floor.texts(css("[aria-label='Lane A'] .load b")) == ["Lidl", "Rewe"]
    expect floor.texts(css(".hold-up :is(.link, .badge)")) == ["06:00 · lane A", "6 to pull aside"]
  })
}

test "a load that rolls in while its form is open can't be moved for later" {
  play(() => {
    ColdStore { ann, c, .. } = open_store()
    edeka = enter(ann, order("Edeka", 2, c, "10:05", "15:00"))
    form = ann.open_tab("/loads/{edeka}/edit")
    expect not form.is_visible("They move now")
    wait(10m)
    expect form.is_visible("They move now")
    save_in(form, "A", "10:30")
    expect form.is_visible(
      "These trolleys are standing in lane C. Enter their move when it happens."
    )
    expect ann.send(Server.loads.details(edeka)) == order("Edeka", 2, c, "10:05", "15:00")
  })
}

test "a load whose truck was due can't be moved for later, since it may still be standing there" {
  play(() => {
    (ColdStore { ann, a, .. }, lidl) = lidl_in_b()
    wait(9h)
    expect refusal(ann, changing(ann, lidl, order("Lidl", 6, a, "20:00", "22:00"))) == standing_in_b
    expect refusal(ann, changing(ann, lidl, order("Lidl", 6, a, "19:00", "22:00"))) == ""
  })
}

test "the screens say when to enter a move, and recommend no lane for one that's later" {
  play(() => {
    (ColdStore { ann, .. }, lidl) = lidl_in_b()
    tab = ann.open_tab("/loads/{lidl}")
    expect tab.has_text(css("main"), "press Change and enter that when it happens, or afterwards.")
    tab.click("Change")
    expect tab.texts(css(".rolled-in p")) == [
      "These trolleys have already rolled in. Enter a move to another lane when it happens, or afterwards. Putting off their arrival in the same lane means that they haven't come yet.",
    ]

    tab.type("Trolleys", "4")
    tab.type("Arrives at", "10:01")
    expect tab.texts(css(".verdict"))
      == ["No move for later", "Nothing to pull aside", "No move for later"]
    expect not tab.is_visible("Best")

    tab.type("Arrives at", "10:00")
    expect tab.count(css(".verdict.success")) == 3
    expect tab.texts(css(".offer:has(.badge) .lane-tag")) == ["C"]
  })
}

test "the form of a load that's still to come weighs every lane" {
  play(() => {
    ColdStore { ann, b, .. } = open_store()
    id = enter(ann, order("Lidl", 4, b, "10:01", "18:00"))
    form = ann.open_tab("/loads/{id}/edit")
    expect form.texts(css(".offer:has(.badge) .lane-tag")) == ["C"]
    save_in(form, "C", "13:00")
    expect form.texts(css(".stats dd")) == ["4", "C", "Mon 1 Mar 13:00", "Mon 1 Mar 18:00"]
  })
}

test "the form recommends no lane to standing trolleys until it has the time of their move" {
  play(() => {
    ColdStore { ann, bo, a, b, .. } = open_store()
    lidl = enter(ann, order("Lidl", 5, b, "08:00", "18:00"))
    _ = enter(bo, order("Spar", 1, b, "07:00", "11:00"))
    _ = enter(bo, order("Rewe", 3, a, "09:00", "12:00"))

    // As of 08:00 lane A would be clear, but trolleys that go there now stand in front of Rewe.
    form = ann.open_tab("/loads/{lidl}/edit")
    expect not form.is_visible("Best")
    expect form.texts(css(".verdict"))
      == ["Needs the time of the move", "5 trolleys to pull aside", "Needs the time of the move"]

    form.click("They move now")
    expect form.texts(css(".offer small"))[0] == "Blocks Rewe (Bo)."
  })
}

test "the form weighs just the lanes that a save would accept, whatever arrival is typed" {
  play(() => {
    ColdStore { ann, a, b, .. } = open_store()
    lidl = enter(ann, order("Lidl", 4, b, each("08:00", "10:00", "10:01"), "18:00"))
    arrives = each("07:59", "08:00", "08:01", "09:59", "10:00", "10:01", "13:00")
    form = ann.open_tab("/loads/{lidl}/edit")
    form.type("Arrives at", arrives)
    weighed = form.texts(css(".offer:has(.offer-text) .lane-tag"))
    has_best = form.is_visible("Best")

    may_move = refusal(ann, changing(ann, lidl, order("Lidl", 4, a, arrives, "18:00"))) == ""
    expect weighed == if may_move { ["A", "B", "C"] } else { ["B"] }
    expect has_best == may_move
  })
}
