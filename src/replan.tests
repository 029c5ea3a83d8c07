// What the server proposes and applies. replan_screen.tests has the screen.
import calls { Edit, ExportCall, Seen }
import tasks
import test_tabs { css }
import server/scenarios { TestClient, anonymous, kill, start, wait }
import ../share/placement { Placement }
import ../share/store_time { wall_time }
import ./account { joined, signed_in }
import ./cold_store {
  ColdStore, StuckDay, add_lane, at, changing, enter, floor_count, lanes_of, open_store, order,
  refusal, seen, stuck_monday,
}
import ./lanes { LaneDetails }
import ./loads { LoadDetails }
import ./main { play }
import ./people { invited }
import ./listing

with scenarios

// ## The proposal

fn proposal(admin: TestClient, on: Str = "12:00", kept_ids: List<Text> = []) -> BetterPlan? {
  admin.send(Server.replan.propose(at(on).day, kept_ids)).better
}

// Such as "Rewe A>B saves 4, and the day goes 4>0".
fn summary(plan: BetterPlan?) -> Text {
  BetterPlan { moves, saving, day_before, day_after } = plan else return "none"
  listed = moves.map(it => "{it.load.customer} {it.load.lane}>{it.new_lane}").join(", ")
  "{listed} saves {saving}, and the day goes {day_before}>{day_after}"
}

const the_swap = "Rewe A>B, Edeka B>A saves 4, and the day goes 4>0"

test "a proposal moves loads together, by arrival, and looking at it changes nothing" {
  play(() => {
    ColdStore { ann, admin, .. } = stuck_monday().store
    before = ann.send(Server.listing.upcoming()).loads
    expect before.all(it => it.suggestion is none)
    expect summary(proposal(admin)) == the_swap
    expect summary(proposal(invited("Cy", :manager).0)) == the_swap
    expect ann.post_call(Server.replan.propose(at("12:00").day, [])).status() == 403
    expect ann.send(Server.listing.upcoming()).loads == before
  })
}

test "a load that's kept or locked stays, and still takes room" {
  play(() => {
    StuckDay { store, aldi, edeka, .. } = stuck_monday()
    admin = store.admin
    expect proposal(admin, kept_ids: [edeka]) is none
    expect summary(proposal(admin, kept_ids: [aldi, "removed"])) == the_swap
    admin.send(Server.loads.set_locked(seen(admin, edeka), true))
    expect proposal(admin) is none
  })
}

test "a load may be moved until 30 minutes before it arrives, going by the current minute" {
  play(() => {
    admin = stuck_monday().store.admin
    wait(2h + 30m + 45s)
    expect summary(proposal(admin)) == the_swap
    wait(15s)
    expect proposal(admin) is none
  })
}

test "a proposal goes by the count over all days, and moves only that day's arrivals" {
  play(() => {
    (admin, ann) = (signed_in("admin"), joined("Ann"))
    (a, b) = (add_lane(admin, "A", 8), add_lane(admin, "B", 8))
    _ = enter(ann, order("Lidl", 4, a, "08:00", "15:00"))
    _ = enter(ann, order("Rewe", 2, a, "13:00", "03-02 09:00"))
    spar = enter(ann, order("Spar", 5, b, "03-02 06:00", "03-02 12:00"))
    expect proposal(admin) is none

    _ = ann.send(changing(ann, spar, order("Spar", 1, b, "03-02 06:00", "03-02 12:00")))
    expect summary(proposal(admin)) == "Rewe A>B saves 1, and the day goes 2>0"
    expect proposal(admin, on: "03-02 12:00") is none
  })
}

test "a load that arrives at midnight belongs to the day that begins then" {
  play(() => {
    ColdStore { ann, admin, a, .. } = open_store()
    _ = enter(ann, order("Lidl", 4, a, "08:00", "03-02 05:00"))
    _ = enter(ann, order("Rewe", 5, a, "03-02 00:00", "03-02 09:00"))
    expect proposal(admin) is none
    expect summary(proposal(admin, on: "03-02 12:00")) == "Rewe A>B saves 5, and the day goes 5>0"
  })
}

test "a day of 48 loads goes from 160 to 4 or fewer, as Floor then counts" with test_tabs {
  set_time_limit(2m)
  play(() => {
    (admin, ann) = (signed_in("admin"), joined("Ann"))
    lane_ids = List.filled_by(12, i => add_lane(admin, "L{i}", 12))
    for i in 0..48 {
      arrives = (at("03-02 04:00").moment() else never) + 15m * (13 * i % 40)
      details = LoadDetails {
        customer: "Load {i}",
        trolleys: 1 + i % 6,
        arrives: wall_time(arrives),
        leaves: wall_time(arrives + 1h * (2 + i % 7)),
        lane_id: "",
      }

      expect lane_ids.any(
        lane_id => refusal(ann, Server.loads.add(LoadDetails { ..details, lane_id })) == ""
      )
    }

    floor = ann.open_tab("/?day=2027-03-02")
    expect floor_count(floor) == "160 trolleys"
    plan = proposal(admin, on: "03-02 12:00") else panic("there's a better plan")
    expect plan.day_before == 160 and plan.day_after <= 4 and plan.saving == 160 - plan.day_after
    expect proposal(admin, on: "03-02 12:00") == plan
    arrivals = plan.moves.map(it => it.load.placement.stay.arrives)
    expect arrivals == arrivals.sorted()

    tab = admin.open_tab("/replan/2027-03-02")
    expect tab.texts(css("tbody tr > :first-child")) == plan.moves.map(it => it.load.customer)
    tab.click("Apply")
    floor.reload()
    expect floor_count(floor) == plan.day_after.with_noun("trolley", "trolleys")
    expect ann.send(Server.listing.upcoming()).loads.all(it => it.suggestion is none)
  })
}

// ## Applying it

const has_changed = "The plan has changed, so nothing was moved."

fn move_of(client: TestClient, id: Str, lane_id: Str) -> Move {
  Move { id, was: seen(client, id).value.placement, lane_id }
}

// Rewe and Edeka change places, which saves 4.
fn swapping(day: StuckDay) -> ExportCall<()> {
  ColdStore { ann, bo, a, b, .. } = day.store
  Server.replan.apply([move_of(bo, day.rewe, b), move_of(ann, day.edeka, a)], 4)
}

test "two loads change places in one go, though the first alone would overfill its lane" {
  play(() => {
    day = stuck_monday()
    ColdStore { ann, bo, admin, .. } = day.store
    applying = swapping(day)
    admin.send(applying)
    expect lanes_of(ann) == ["Aldi B", "Edeka A", "Lidl A", "Rewe B"]
    page = bo.send(Server.listing.one(day.rewe))
    expect page.listed.is_mine and page.listed.may_change and page.changed_by == "Admin"
    expect refusal(admin, applying) == has_changed
  })
}

test "nothing is moved if the plan has changed in a way that matters" {
  play(() => {
    day = stuck_monday()
    StuckDay { store, lidl, rewe, edeka, .. } = day
    ColdStore { ann, bo, admin, a, b, .. } = store
    applying = swapping(day)
    match each(0..10) {
      0 => _ = enter(ann, order("Spar", 4, b, "14:00", "16:00"))
      1 => admin.send(Server.loads.set_locked(seen(admin, edeka), true))
      2 => _ = ann.send(changing(ann, lidl, order("Lidl", 4, a, "08:00", "18:00")))
      3 => _ = enter(ann, order("Spar", 1, b, "12:45", "13:15"))  // B would hold 9.
      4 => ann.send(Server.loads.remove(seen(ann, edeka)))
      5 => _ = ann.send(changing(ann, edeka, order("Edeka", 3, b, "13:30", "14:00")))
      6 => _ = ann.send(changing(ann, edeka, order("Edeka", 4, b, "13:30", "14:01")))
      7 => ann.send(Server.loads.move(seen(ann, edeka), add_lane(admin, "D", 8), 0))
      8 => wait(3h)  // Rewe rolls in.
      else => {
        // Everything fits, but the moves now save 3.
        _ = bo.send(changing(bo, day.aldi, order("Aldi", 1, b, "17:00", "19:00")))
      }
    }

    before = ann.send(Server.listing.upcoming()).loads
    expect refusal(admin, applying) == has_changed
    expect ann.send(Server.listing.upcoming()).loads == before
  })
}

test "nothing is moved if a lane that a load would enter has been removed or shortened" {
  play(() => {
    StuckDay { store, rewe, .. } = stuck_monday()
    admin = store.admin
    (d, lane) = (add_lane(admin, "D", 4), LaneDetails { name: "D", length: 4 })
    applying = Server.replan.apply([move_of(admin, rewe, d)], 4)
    if each(true, false) {
      admin.send(Server.lanes.remove(d, Seen.of(lane)))
    } else {
      _ = admin.send(Server.lanes.update(d, Edit.of(lane, LaneDetails { ..lane, length: 3 })))
    }

    expect refusal(admin, applying) == has_changed
  })
}

test "other changes don't stop the moves, and aren't undone by them" {
  play(() => {
    day = stuck_monday()
    ColdStore { ann, bo, admin, a, b, .. } = day.store
    applying = swapping(day)
    _ = enter(ann, order("Spar", 4, b, "20:00", "21:00"))
    renamed = LoadDetails { ..order("Rewe Nord", 4, a, "13:00", "18:00"), note: "Tulips" }
    _ = bo.send(changing(bo, day.rewe, renamed))
    wait(2h + 59m)
    admin.send(applying)
    expect bo.send(Server.loads.details(day.rewe)) == LoadDetails { ..renamed, lane_id: b }
  })
}

test "a list that no proposal would have is refused" {
  play(() => {
    StuckDay { store, lidl, rewe, .. } = stuck_monday()
    ColdStore { admin, a, .. } = store
    first = move_of(admin, rewe, add_lane(admin, "D", 4))
    was = Placement { ..first.was, lane_id: first.lane_id }
    again = Move { id: rewe, was, lane_id: add_lane(admin, "E", 4) }
    for extra in [again, move_of(admin, lidl, a)] {
      expect refusal(admin, Server.replan.apply([first, extra], 4))
        == "A replan moves each of its loads once, to another lane."
    }

    expect refusal(admin, Server.replan.apply([], 1)) == has_changed
  })
}

test "a floor manager may apply moves, and a planner may not, even to their own load" {
  play(() => {
    StuckDay { store, rewe, .. } = stuck_monday()
    ColdStore { bo, admin, .. } = store
    applying = Server.replan.apply([move_of(bo, rewe, add_lane(admin, "D", 4))], 4)
    expect [anonymous(), bo, invited("Cy", :manager).0].map(it => it.post_call(applying).status())
      == [401, 403, 200]
  })
}

test "a replan races with a save that would spoil it, and only one of them wins" {
  play(() => {
    day = stuck_monday()
    StuckDay { store, edeka, .. } = day
    ColdStore { ann, admin, b, .. } = store
    (applying, shown) = (swapping(day), seen(ann, edeka))
    (rival, first) = (each("load", "lock", "replan"), each(0, 1))
    simulate(only: [], () => {
      replies = tasks.map_index(2, i => match if i == first { "replan" } else { rival } {
        "load" => ann.post_call(Server.loads.add(order("Spar", 4, b, "14:00", "16:00")))
        "lock" => admin.post_call(Server.loads.set_locked(shown, true))
        else => admin.post_call(applying)
      })

      expect replies.map(reply => reply.status()).sorted() == [200, 400]
      is_applied = replies[first].status() == 200 or rival == "replan"
      expect lanes_of(ann)[..4]
        == if is_applied {
          ["Aldi B", "Edeka A", "Lidl A", "Rewe B"]
        } else {
          ["Aldi B", "Edeka B", "Lidl A", "Rewe A"]
        }
    })
  })
}

test "a load says that it was replanned until its lane next changes" with test_tabs {
  play(() => {
    day = stuck_monday()
    StuckDay { store, rewe, edeka, .. } = day
    ColdStore { ann, bo, admin, b, .. } = store
    invited("Cy", :manager).0.send(swapping(day))

    noted = LoadDetails { ..order("Rewe", 4, b, "13:00", "18:30"), note: "Tulips" }
    _ = bo.send(changing(bo, rewe, noted))
    bo.send(Server.loads.move(seen(bo, rewe), b, 0))
    admin.send(Server.loads.set_locked(seen(bo, rewe), true))
    admin.send(Server.loads.set_locked(seen(bo, rewe), false))
    kill()
    start([])
    expect bo.open_tab("/loads/{rewe}").is_visible("Replanned from lane A by Cy")
    expect bo.open_tab("/loads").texts(css(".replanned"))
      == ["Replanned from lane B by Cy", "Replanned from lane A by Cy"]

    d = add_lane(admin, "D", 8)
    _ = bo.send(changing(bo, rewe, LoadDetails { ..noted, lane_id: d }))
    ann.send(Server.loads.move(seen(ann, edeka), d, 0))
    bo.send(Server.loads.move(seen(bo, rewe), b, 0))
    expect bo.open_tab("/loads").count(css(".replanned")) == 0
  })
}

test "it gives the old lane's name as it was then, once that's renamed or removed" with test_tabs {
  play(() => {
    StuckDay { store, rewe, .. } = stuck_monday()
    ColdStore { bo, admin, .. } = store
    (d, lane) = (add_lane(admin, "D", 8), LaneDetails { name: "D", length: 8 })
    bo.send(Server.loads.move(seen(bo, rewe), d, 0))
    spar = enter(bo, order("Spar", 4, d, "11:00", "14:00"))
    admin.send(Server.replan.apply([move_of(bo, rewe, add_lane(admin, "E", 8))], 4))

    renamed = LaneDetails { ..lane, name: "North" }
    _ = admin.send(Server.lanes.update(d, Edit.of(lane, renamed)))
    expect bo.open_tab("/loads").is_visible("Replanned from lane D by Admin")
    bo.send(Server.loads.remove(seen(bo, spar)))
    admin.send(Server.lanes.remove(d, Seen.of(renamed)))
    expect bo.open_tab("/loads/{rewe}").is_visible("Replanned from lane D by Admin")
  })
}
