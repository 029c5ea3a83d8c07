import server/scenarios { anonymous, wait }
import ../share/store_time { wall }
import ./cold_store { ColdStore, between, changing, enter, open_store, order, refusal, seen }
import ./main { play }

with scenarios

test "a load that doesn't fit is told how much room there is, and when" {
  play(() => {
    ColdStore { ann, bo, b, .. } = open_store()
    _ = enter(ann, order("Lidl", 4, b, "14:00", "16:00"))
    expect refusal(bo, Server.loads.add(order("Aldi", 3, b, "12:00", "18:00")))
      == "Lane B has room for only 2 of these trolleys on Mon 1 Mar 14:00."
    _ = enter(bo, order("Aldi", 2, b, "12:00", "18:00"))
    expect refusal(bo, Server.loads.add(order("Rewe", 1, b, "15:59", "18:00")))
      == "Lane B has room for none of these trolleys on Mon 1 Mar 15:59."
    _ = enter(bo, order("Rewe", 4, b, "16:00", "18:00"))
    expect refusal(bo, Server.loads.add(order("Rewe", 1, "gone", "16:00", "18:00")))
      == "That lane has been removed. Choose another."
  })
}

test "a changed load doesn't compete with itself, and stays as it was if it doesn't fit" {
  play(() => {
    ColdStore { ann, bo, b, .. } = open_store()
    id = enter(ann, order("Lidl", 5, b, "14:00", "16:00"))
    _ = enter(bo, order("Aldi", 1, b, "17:00", "18:00"))
    bigger = order("Lidl", 6, b, "14:00", "17:00")
    expect ann.send(changing(ann, id, bigger)) == bigger
    expect refusal(ann, changing(ann, id, order("Lidl", 6, b, "14:00", "17:01")))
      == "Lane B has room for only 5 of these trolleys on Mon 1 Mar 17:00."
    expect ann.send(Server.loads.details(id)) == bigger
  })
}

test "times that make no sense are explained" {
  play(() => {
    ColdStore { ann, a, .. } = open_store()
    typo = LoadDetails { ..order("Lidl", 1, a, "12:00", "14:00"), leaves: wall("2072-03-01 14:00") }
    for (details, message) in [
      (order("Lidl", 1, a, "14:00", "14:00"), "A load has to leave after it arrives."),
      (order("Lidl", 1, a, "06:00", "10:00"), "That time has already passed."),
      (
        order("Lidl", 1, a, "12:00", "03-28 02:30"),
        "The clocks skip that time, as summer time begins.",
      ),
      (order("Lidl", 1, "", "12:00", "14:00"), "Choose a lane."),
      (typo, "That's over a year from today."),
      (order("Lidl", 1, a, "02-26 06:00", "10:01"), ""),
    ] {
      expect refusal(ann, Server.loads.add(details)) == message
    }
  })
}

test "a load is changed by its planner or the floor manager, and by nobody else" {
  play(() => {
    ColdStore { ann, bo, admin, a, b, .. } = open_store()
    id = enter(ann, order("Lidl", 2, a, "14:00", "16:00"))
    to_b = changing(ann, id, order("Lidl", 2, b, "14:00", "16:00"))
    expect refusal(bo, to_b) == "That load is another planner's."
    expect refusal(bo, Server.loads.remove(seen(bo, id))) == "That load is another planner's."
    expect refusal(bo, Server.loads.move(seen(bo, id), b, 0)) == "That load is another planner's."
    expect anonymous().send(to_b) fails e and e.kind is :signed_out
    expect admin.send(to_b).lane_id == b
    ann.send(Server.loads.remove(seen(ann, id)))
    expect refusal(ann, Server.loads.details(id)) == "That load has been removed."
  })
}

test "a screen that's out of date can't overwrite or remove a load" {
  play(() => {
    ColdStore { ann, admin, a, .. } = open_store()
    id = enter(ann, order("Lidl", 2, a, "14:00", "16:00"))
    (stale, stale_edit) = (seen(ann, id), changing(ann, id, order("Lidl", 3, a, "14:00", "16:00")))
    _ = admin.send(changing(admin, id, order("Lidl", 5, a, "14:00", "16:00")))
    expect ann.send(stale_edit) fails e and e.code == "changed_elsewhere"
    expect ann.send(Server.loads.remove(stale)) fails e and e.code == "changed_elsewhere"
  })
}

test "a load that has rolled in changes lane only by entering the new one later" {
  play(() => {
    ColdStore { ann, a, b, .. } = open_store()
    id = enter(ann, order("Lidl", 2, a, "08:00", "16:00"))
    expect refusal(ann, changing(ann, id, order("Lidl", 2, b, "08:00", "16:00")))
      .starts_with("These trolleys have already rolled in.")
    expect refusal(ann, Server.loads.move(seen(ann, id), b, 0))
      .starts_with("These trolleys have already rolled in.")
    expect refusal(ann, changing(ann, id, order("Lidl", 2, b, "10:00", "16:00"))) == ""
  })
}

test "a load can be corrected for a day after it leaves" {
  play(() => {
    ColdStore { ann, admin, a, .. } = open_store()
    id = enter(ann, order("Lidl", 2, a, "02-27 08:00", "11:00"))
    wait(2h)
    expect refusal(ann, changing(ann, id, order("Lidl", 2, a, "02-27 08:00", "02-28 11:00")))
      == "That's over a day ago."
    _ = ann.send(changing(ann, id, order("Lidl", 2, a, "02-27 08:00", "13:00")))
    wait(26h)
    expect refusal(admin, Server.loads.remove(seen(admin, id)))
      == "That load left over a day ago, so it can't be changed."
  })
}

test "a locked load stays as it is until the floor manager unlocks it" {
  play(() => {
    ColdStore { ann, admin, a, b, .. } = open_store()
    id = enter(ann, order("Lidl", 2, a, "14:00", "16:00"))
    to_b = changing(ann, id, order("Lidl", 2, b, "14:00", "16:00"))
    admin.send(Server.loads.set_locked(seen(admin, id), true))

    locked = seen(ann, id)
    expect refusal(ann, to_b) == "That load is locked. Ask the floor manager to unlock it."
    expect refusal(ann, Server.loads.remove(locked)).starts_with("That load is locked.")
    expect refusal(ann, Server.loads.move(locked, b, 0)).starts_with("That load is locked.")
    expect refusal(admin, to_b) == "That load is locked. Unlock it first."
    expect refusal(ann, Server.loads.set_locked(locked, false))
      == "Only a floor manager can lock or unlock a load."

    admin.send(Server.loads.set_locked(locked, false))
    expect ann.send(to_b).lane_id == b
  })
}

test "a load isn't locked in a lane that the floor manager hasn't seen it in" {
  play(() => {
    ColdStore { ann, admin, a, b, .. } = open_store()
    id = enter(ann, order("Lidl", 2, a, "14:00", "16:00"))
    in_lane_a = seen(admin, id)
    _ = ann.send(changing(ann, id, order("Lidl", 2, b, "14:00", "16:00")))
    expect admin.send(Server.loads.set_locked(in_lane_a, true)) fails e
      and e.code == "changed_elsewhere"
  })
}

test "each lane's offer has its room, its pulls, and whose trolleys they are" {
  play(() => {
    ColdStore { ann, bo, a, c, .. } = open_store()
    _ = enter(bo, order("Aldi", 2, a, "11:00", "13:00"))
    _ = enter(bo, order("Rewe", 4, a, "14:00", "18:00"))
    _ = enter(bo, order("Spar", 2, c, "15:00", "16:00"))
    own = enter(ann, order("Lidl", 3, a, "12:00", "17:00"))

    offers = ann.send(Server.loads.offers(own, 3, between("12:00", "17:00")))
    expect offers.map(it => (it.lane, it.prospect.spare, it.prospect.pulls.total()))
      == [("A", 3, 7), ("B", 3, 0), ("C", -1, 0)]
    expect offers[0].traps == ["Aldi (Bo)"] and offers[0].trapped_by == ["Rewe (Bo)"]
  })
}

test "a move is refused if its lane has filled up or got worse since it was offered" {
  play(() => {
    ColdStore { ann, bo, a, b, c, .. } = open_store()
    id = enter(ann, order("Lidl", 3, a, "12:00", "17:00"))
    _ = enter(bo, order("Aldi", 1, b, "11:00", "13:00"))
    _ = enter(bo, order("Spar", 2, c, "15:00", "16:00"))
    expect refusal(ann, Server.loads.move(seen(ann, id), c, 0))
      == "Lane C has room for only 2 of these trolleys on Mon 1 Mar 15:00."
    expect refusal(ann, Server.loads.move(seen(ann, id), b, 0))
      == "That lane has just changed, and would now mean pulling 3 trolleys aside. The load wasn't moved."
    expect ann.send(Server.loads.details(id)).lane_id == a
    expect refusal(ann, Server.loads.move(seen(ann, id), b, 3, -2))
      .starts_with("Lane A has just changed")
    ann.send(Server.loads.move(seen(ann, id), b, 3, -3))
    expect ann.send(Server.loads.details(id)).lane_id == b
  })
}

test "a load that has stood for over a year can still be changed" {
  play(() => {
    ColdStore { ann, a, .. } = open_store()
    bulbs = LoadDetails {
      ..order("Bulbs", 2, a, "12:00", "03-09 12:00"),
      arrives: wall("2026-03-01 06:00"),
    }

    id = enter(ann, bulbs)
    wait(72h)
    expect refusal(ann, changing(ann, id, LoadDetails { ..bulbs, trolleys: 1 })) == ""
  })
}
