// What happens between people, and when the server fails.
import calls { Edit }
import tasks
import test_tabs
import server/scenarios { anonymous, kill, start }
import ./account { joined }
import ./cold_store {
  ColdStore, LateDay, at, between, busy_monday, changing, departures_of, enter, full_day,
  late_monday, open_store, order, putting_off, refusal, seen,
}
import ./lanes { LaneDetails }
import ./listing
import ./loads
import ./main { play }
import ./people { invited }

with scenarios

test "five planners race for a lane that holds three of their loads, and exactly three get it" {
  play(() => {
    b = open_store().b
    planners = ["cy", "di", "ed", "flo", "gus"].map(name => joined(name))
    simulate(only: [], () => {
      adding = Server.loads.add(order("Lidl", 2, b, "12:00", "16:00"))
      replies = tasks.map_index(planners.size, i => planners[i].post_call(adding))
      expect replies.map(reply => reply.status()).sorted() == [200, 200, 200, 400, 400]
      expect planners[0].send(Server.listing.upcoming()).loads.size == 3
    })
  })
}

test "a move, a new load and a shorter length race for one lane, and only one of them wins" {
  play(() => {
    ColdStore { ann, bo, admin, a, b, .. } = open_store()
    moving = Server.loads.move(seen(ann, enter(ann, order("Lidl", 4, a, "12:00", "16:00"))), b, 99)
    adding = Server.loads.add(order("Aldi", 4, b, "15:00", "18:00"))
    (was, shorter) = (LaneDetails { name: "B", length: 6 }, LaneDetails { name: "B", length: 3 })
    first = each(0..3)
    simulate(only: [], () => {
      replies = tasks.map_index(3, i => match (first + i) % 3 {
        0 => ann.post_call(moving)
        1 => bo.post_call(adding)
        else => admin.post_call(Server.lanes.update(b, Edit.of(was, shorter)))
      })

      expect replies.map(reply => reply.status()).sorted() == [200, 400, 400]
    })
  })
}

test "a move for later races with a new load for its places, and neither is saved" {
  play(() => {
    ColdStore { ann, bo, a, b, .. } = open_store()
    id = enter(ann, order("Lidl", 6, b, "08:00", "18:00"))
    moving = changing(ann, id, order("Lidl", 6, a, "13:00", "18:00"))
    adding = Server.loads.add(order("Aldi", 6, b, "11:00", "16:00"))
    simulate(only: [], () => {
      replies =
        tasks.map_index(2, i => if i == 0 { ann.post_call(moving) } else { bo.post_call(adding) })
      expect replies.map(reply => reply.status()) == [400, 400]
    })
  })
}

test "three people report one delay at once, and the truck is put off only once" {
  play(() => {
    LateDay { store, lidl_a, lidl_b, .. } = late_monday()
    presses = [(store.ann, lidl_a), (store.admin, lidl_b), (invited("Cy", :manager).0, lidl_a)].map(
      ((person, id)) => (person, putting_off(person, id))
    )
    simulate(only: [], () => {
      told = tasks.map_index(3, i => refusal(presses[i].0, presses[i].1))
      too_late = "This truck's time has already changed."
      expect told.sorted() == ["", too_late, too_late]
      expect departures_of(store.ann).filter(it => it.contains("Lidl"))
        == ["A Lidl 15:30", "B Lidl 15:30", "C Lidl 17:00"]
    })
  })
}

test "a late truck races with a new load for its places, or with a lock, and only one wins" {
  play(() => {
    LateDay { store, lidl_a, lidl_b, .. } = late_monday()
    ColdStore { ann, bo, admin, b, .. } = store
    (pressing, first, is_lock) = (putting_off(ann, lidl_a), each(0, 1), each(false, true))
    adding = Server.loads.add(order("Spar", 4, b, "15:00", "18:00"))
    locking = Server.loads.set_locked(seen(admin, lidl_b), true)
    simulate(only: [], () => {
      told = tasks.map_index(2, i => {
        if i == first { return refusal(ann, pressing) }
        if is_lock { refusal(admin, locking) } else { refusal(bo, adding) }
      })

      expect told.count(it => it.is_empty()) == 1
      leaves = if told[first].is_empty() { "15:30" } else { "15:00" }
      expect departures_of(ann).filter(it => it.contains("Lidl"))
        == ["A Lidl {leaves}", "B Lidl {leaves}", "C Lidl 17:00"]
    })
  })
}

test "a truck is put off whole or not at all, even if the server crashes or its disk fails" {
  set_time_limit(2m)
  play(() => {
    LateDay { store, lidl_a, lidl_b, .. } = late_monday()
    ids = [lidl_a, lidl_b]
    same_call = store.ann.with_header("idempotency-key", "late-truck")
    pressing = putting_off(store.ann, lidl_a)
    _ = simulate(() => same_call.post_call(pressing))
    expect Set.of(ids.map(id => store.ann.send(Server.loads.details(id)).leaves.time)).size == 1
    expect same_call.send(pressing) == 3
    expect ids.all(id => store.ann.send(Server.loads.details(id)).leaves == at("15:30"))
  })
}

test "a load is saved once, even if the server crashes or its disk fails" {
  set_time_limit(2m)
  play(() => {
    ColdStore { ann, a, .. } = open_store()
    same_call = ann.with_header("idempotency-key", "first-load")
    adding = Server.loads.add(order("Lidl", 2, a, "03-02 12:00", "03-02 16:00"))
    _ = simulate(() => same_call.post_call(adding))
    _ = same_call.send(adding)
    expect ann.send(Server.listing.upcoming()).loads.size == 1
  })
}

test "the plan and its locks are the same after a restart" {
  play(() => {
    ColdStore { ann, admin, .. } = busy_monday()
    lidl = ann.send(Server.listing.upcoming()).loads[2].load.id
    admin.send(Server.loads.set_locked(seen(admin, lidl), true))
    before = ann.send(Server.listing.day(none))
    kill()
    start([])
    after = ann.send(Server.listing.day(none))
    expect after.lanes == before.lanes and after.loads == before.loads
    expect after.loads[2].load.is_locked
  })
}

test "a visitor can't read the plan, add to it or make an account" {
  play(() => {
    ColdStore { ann, a, .. } = open_store()
    details = order("Lidl", 2, a, "12:00", "16:00")
    (id, visitor) = (enter(ann, details), anonymous())
    replies = [
      visitor.post_call(Server.listing.day(none)),
      visitor.post_call(Server.listing.upcoming()),
      visitor.post_call(Server.listing.one(id)),
      visitor.post_call(Server.loads.details(id)),
      visitor.post_call(Server.loads.current_minute()),
      visitor.post_call(Server.loads.offers("", 1, between("12:00", "13:00"))),
      visitor.post_call(Server.loads.add(details)),
      visitor.post_call(Server.loads.remove(seen(ann, id))),
      visitor.post_call(putting_off(ann, id)),
    ]

    expect replies.all(reply => reply.status() == 401)
    expect visitor.send(Server.account.join("Mal", "mal@example.com", "a-password", none)) fails e
      and e.message == "You need an invitation to join."
  })
}

test "a floor manager who isn't an admin runs the floor, until they're made a planner" {
  play(() => {
    ColdStore { ann, admin, a, b, .. } = open_store()
    (floor, floor_id) = invited("Cy", :manager)
    id = enter(ann, order("Lidl", 2, a, "12:00", "16:00"))
    floor.send(Server.loads.move(seen(floor, id), b, 0))
    floor.send(Server.loads.set_locked(seen(floor, id), true))
    expect ann.send(Server.listing.one(id)).changed_by == "Cy"
    expect ann.send(Server.listing.one(id)).listed.is_mine

    admin.send(Server.people.set_role(floor_id, :planner))
    expect floor.send(Server.loads.set_locked(seen(floor, id), false)) fails e
      and e.kind is :forbidden
  })
}

test "pressing things at random breaks no screen" with test_tabs {
  set_time_limit(3m)
  play(() => {
    store = full_day()
    store.admin.open_tab(each("/", "/loads")).run_random_steps(40)
  })
}
