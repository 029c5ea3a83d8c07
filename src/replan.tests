// What the server proposes and applies. replan_screen.tests has the screen.
import calls { Edit, ExportCall, Seen }
import tasks
import test_tabs { css }
import server/scenarios { TestClient, anonymous, kill, start, wait }
import ../share/placement { Placement }
import ../share/store_time { wall_time }
import ./account { joined, signed_in }
import ./cold_store {
  ColdStore, StuckDay, add_lane, at, changing, enter, floor_count, lanes_of, open_store, order,
  refusal, seen, stuck_monday,
}
import ./lanes { LaneDetails }
import ./loads { LoadDetails }
import ./main { play }
import ./people { invited }
import ./listing

with scenarios

// ## The proposal

fn proposal(manager: TestClient, on: Str = "12:00", kept_ids: List<Text> = []) -> BetterPlan? {
  manager.send(Server.replan.propose(at(on).day, kept_ids)).better
}

// Such as "Rewe A>B saves 4, and the day goes 4>0".
fn summary(plan: BetterPlan?) -> Text {
  BetterPlan { moves, saving, day_before, day_after } = plan else return "none"
  listed = moves.map(it => "{it.load.customer} {it.load.lane}>{it.new_lane}").join(", ")
  "{listed} saves {saving}, and the day goes {day_before}>{day_after}"
}

const the_swap = "Rewe A>B, Edeka B>A saves 4, and the day goes 4>0"

test "a proposal moves loads together, by arrival, and looking at it changes nothing" {
  play(() => {
    StuckDay { ann, manager, .. } = stuck_monday()
    before = ann.send(Server.listing.upcoming()).loads
    expect before.all(it => it.suggestion is none)
    expect summary(proposal(manager)) == the_swap
    expect summary(proposal(invited("Cy", :manager).0)) == the_swap
    expect ann.post_call(Server.replan.propose(at("12:00").day, [])).status() == 403
    expect ann.send(Server.listing.upcoming()).loads == before
  })
}

test "a load that's kept or locked stays, and still takes room" {
  play(() => {
    StuckDay { manager, aldi, edeka, .. } = stuck_monday()
    expect proposal(manager, kept_ids: [edeka]) is none
    expect summary(proposal(manager, kept_ids: [aldi, "removed"])) == the_swap
    manager.send(Server.loads.set_locked(seen(manager, edeka), true))
    expect proposal(manager) is none
  })
}

test "a load may be moved until 30 minutes before it arrives, going by the current minute" {
  play(() => {
    manager = stuck_monday().manager
    wait(2h + 30m + 45s)
    expect summary(proposal(manager)) == the_swap
    wait(15s)
    expect proposal(manager) is none
  })
}

test "a proposal goes by the count over all days, and moves only that day's arrivals" {
  play(() => {
    (manager, ann) = (signed_in("admin"), joined("Ann"))
    (a, b) = (add_lane(manager, "A", 8), add_lane(manager, "B", 8))
    _ = enter(ann, order("Lidl", 4, a, "08:00", "15:00"))
    _ = enter(ann, order("Rewe", 2, a, "13:00", "03-02 09:00"))
    spar = enter(ann, order("Spar", 5, b, "03-02 06:00", "03-02 12:00"))
    expect proposal(manager) is none

    _ = ann.send(changing(ann, spar, order("Spar", 1, b, "03-02 06:00", "03-02 12:00")))
    expect summary(proposal(manager)) == "Rewe A>B saves 1, and the day goes 2>0"
    expect proposal(manager, on: "03-02 12:00") is none
  })
}

test "a load that arrives at midnight belongs to the day that begins then" {
  play(() => {
    ColdStore { ann, manager, a, .. } = open_store()
    _ = enter(ann, order("Lidl", 4, a, "08:00", "03-02 05:00"))
    _ = enter(ann, order("Rewe", 5, a, "03-02 00:00", "03-02 09:00"))
    expect proposal(manager) is none
    expect summary(proposal(manager, on: "03-02 12:00")) == "Rewe A>B saves 5, and the day goes 5>0"
  })
}

test "a day of 48 loads goes from 160 to 4 or fewer, as Floor then counts" with test_tabs {
  set_time_limit(2m)
  play(() => {
    (manager, ann) = (signed_in("admin"), joined("Ann"))
    lane_ids = List.filled_by(12, i => add_lane(manager, "L{i}", 12))
    for i in 0..48 {
      arrives = (at("03-02 04:00").moment() else never) + 15m * (13 * i % 40)
      details = LoadDetails {
        customer: "Load {i}",
        trolleys: 1 + i % 6,
        arrives: wall_time(arrives),
        leaves: wall_time(arrives + 1h * (2 + i % 7)),
        lane_id: "",
      }

      expect lane_ids.any(
        lane_id => refusal(ann, Server.loads.add(LoadDetails { ..details, lane_id })) == ""
      )
    }

    floor = ann.open_tab("/?day=2027-03-02")
    expect floor_count(floor) == "160 trolleys"
    plan = proposal(manager, on: "03-02 12:00") else panic("there's a better plan")
    expect plan.day_before == 160 and plan.day_after <= 4 and plan.saving == 160 - plan.day_after
    expect proposal(manager, on: "03-02 12:00") == plan
    arrivals = plan.moves.map(it => it.load.placement.stay.arrives)
    expect arrivals == arrivals.sorted()

    tab = manager.open_tab("/replan/2027-03-02")
    expect tab.texts(css("tbody tr > :first-child")) == plan.moves.map(it => it.load.customer)
    tab.click("Apply")
    floor.reload()
    expect floor_count(floor) == plan.day_after.with_noun("trolley", "trolleys")
    expect ann.send(Server.listing.upcoming()).loads.all(it => it.suggestion is none)
  })
}

// ## Applying it

const has_changed = "The plan has changed, so nothing was moved."

fn move_of(client: TestClient, id: Str, lane_id: Str) -> Move {
  Move { id, was: seen(client, id).value.placement, lane_id }
}

// Rewe and Edeka change places, which saves 4.
fn swapping(day: StuckDay) -> ExportCall<()> {
  Server.replan.apply([move_of(day.bo, day.rewe, day.b), move_of(day.ann, day.edeka, day.a)], 4)
}

test "two loads change places in one go, though the first alone would overfill its lane" {
  play(() => {
    day = stuck_monday()
    applying = swapping(day)
    day.manager.send(applying)
    expect lanes_of(day.ann) == ["Aldi B", "Edeka A", "Lidl A", "Rewe B"]
    page = day.bo.send(Server.listing.one(day.rewe))
    expect page.listed.is_mine and page.listed.may_change and page.changed_by == "Admin"
    expect refusal(day.manager, applying) == has_changed
  })
}

test "nothing is moved if the plan has changed in a way that matters" {
  play(() => {
    day = stuck_monday()
    StuckDay { ann, bo, manager, a, b, lidl, rewe, edeka, .. } = day
    applying = swapping(day)
    match each(0..10) {
      0 => _ = enter(ann, order("Spar", 4, b, "14:00", "16:00"))
      1 => manager.send(Server.loads.set_locked(seen(manager, edeka), true))
      2 => _ = ann.send(changing(ann, lidl, order("Lidl", 4, a, "08:00", "18:00")))
      3 => _ = enter(ann, order("Spar", 1, b, "12:45", "13:15"))  // B would hold 9.
      4 => ann.send(Server.loads.remove(seen(ann, edeka)))
      5 => _ = ann.send(changing(ann, edeka, order("Edeka", 3, b, "13:30", "14:00")))
      6 => _ = ann.send(changing(ann, edeka, order("Edeka", 4, b, "13:30", "14:01")))
      7 => ann.send(Server.loads.move(seen(ann, edeka), add_lane(manager, "C", 8), 0))
      8 => wait(3h)  // Rewe rolls in.
      else => {
        // Everything fits, but the moves now save 3.
        _ = bo.send(changing(bo, day.aldi, order("Aldi", 1, b, "17:00", "19:00")))
      }
    }

    before = ann.send(Server.listing.upcoming()).loads
    expect refusal(manager, applying) == has_changed
    expect ann.send(Server.listing.upcoming()).loads == before
  })
}

test "nothing is moved if a lane that a load would enter has been removed or shortened" {
  play(() => {
    StuckDay { manager, rewe, .. } = stuck_monday()
    (c, lane) = (add_lane(manager, "C", 4), LaneDetails { name: "C", length: 4 })
    applying = Server.replan.apply([move_of(manager, rewe, c)], 4)
    if each(true, false) {
      manager.send(Server.lanes.remove(c, Seen.of(lane)))
    } else {
      _ = manager.send(Server.lanes.update(c, Edit.of(lane, LaneDetails { ..lane, length: 3 })))
    }

    expect refusal(manager, applying) == has_changed
  })
}

test "other changes don't stop the moves, and aren't undone by them" {
  play(() => {
    day = stuck_monday()
    applying = swapping(day)
    _ = enter(day.ann, order("Spar", 4, day.b, "20:00", "21:00"))
    renamed = LoadDetails { ..order("Rewe Nord", 4, day.a, "13:00", "18:00"), note: "Tulips" }
    _ = day.bo.send(changing(day.bo, day.rewe, renamed))
    wait(2h + 59m)
    day.manager.send(applying)
    expect day.bo.send(Server.loads.details(day.rewe)) == LoadDetails { ..renamed, lane_id: day.b }
  })
}

test "a list that no proposal would have is refused" {
  play(() => {
    StuckDay { manager, a, lidl, rewe, .. } = stuck_monday()
    first = move_of(manager, rewe, add_lane(manager, "C", 4))
    was = Placement { ..first.was, lane_id: first.lane_id }
    again = Move { id: rewe, was, lane_id: add_lane(manager, "D", 4) }
    for extra in [again, move_of(manager, lidl, a)] {
      expect refusal(manager, Server.replan.apply([first, extra], 4))
        == "A replan moves each of its loads once, to another lane."
    }

    expect refusal(manager, Server.replan.apply([], 1)) == has_changed
  })
}

test "a floor manager may apply moves, and a planner may not, even to their own load" {
  play(() => {
    StuckDay { bo, manager: admin, rewe, .. } = stuck_monday()
    applying = Server.replan.apply([move_of(bo, rewe, add_lane(admin, "C", 4))], 4)
    expect [anonymous(), bo, invited("Cy", :manager).0].map(it => it.post_call(applying).status())
      == [401, 403, 200]
  })
}

test "a replan races with a save that would spoil it, and only one of them wins" {
  play(() => {
    day = stuck_monday()
    StuckDay { ann, manager, b, edeka, .. } = day
    (applying, shown) = (swapping(day), seen(ann, edeka))
    (rival, first) = (each("load", "lock", "replan"), each(0, 1))
    simulate(only: [], () => {
      replies = tasks.map_index(2, i => match if i == first { "replan" } else { rival } {
        "load" => ann.post_call(Server.loads.add(order("Spar", 4, b, "14:00", "16:00")))
        "lock" => manager.post_call(Server.loads.set_locked(shown, true))
        else => manager.post_call(applying)
      })

      expect replies.map(reply => reply.status()).sorted() == [200, 400]
      is_applied = replies[first].status() == 200 or rival == "replan"
      expect lanes_of(ann)[..4]
        == if is_applied {
          ["Aldi B", "Edeka A", "Lidl A", "Rewe B"]
        } else {
          ["Aldi B", "Edeka B", "Lidl A", "Rewe A"]
        }
    })
  })
}

test "a load says that it was replanned until its lane next changes" with test_tabs {
  play(() => {
    day = stuck_monday()
    StuckDay { ann, bo, manager, b, rewe, edeka, .. } = day
    invited("Cy", :manager).0.send(swapping(day))

    noted = LoadDetails { ..order("Rewe", 4, b, "13:00", "18:30"), note: "Tulips" }
    _ = bo.send(changing(bo, rewe, noted))
    bo.send(Server.loads.move(seen(bo, rewe), b, 0))
    manager.send(Server.loads.set_locked(seen(bo, rewe), true))
    manager.send(Server.loads.set_locked(seen(bo, rewe), false))
    kill()
    start([])
    expect bo.open_tab("/loads/{rewe}").is_visible("Replanned from lane A by Cy")
    expect bo.open_tab("/loads").texts(css(".replanned"))
      == ["Replanned from lane B by Cy", "Replanned from lane A by Cy"]

    c = add_lane(manager, "C", 8)
    _ = bo.send(changing(bo, rewe, LoadDetails { ..noted, lane_id: c }))
    ann.send(Server.loads.move(seen(ann, edeka), c, 0))
    bo.send(Server.loads.move(seen(bo, rewe), b, 0))
    expect bo.open_tab("/loads").count(css(".replanned")) == 0
  })
}

test "it gives the old lane's name as it was then, once that's renamed or removed" with test_tabs {
  play(() => {
    StuckDay { bo, manager, rewe, .. } = stuck_monday()
    (c, lane) = (add_lane(manager, "C", 8), LaneDetails { name: "C", length: 8 })
    bo.send(Server.loads.move(seen(bo, rewe), c, 0))
    spar = enter(bo, order("Spar", 4, c, "11:00", "14:00"))
    manager.send(Server.replan.apply([move_of(bo, rewe, add_lane(manager, "D", 8))], 4))

    renamed = LaneDetails { ..lane, name: "North" }
    _ = manager.send(Server.lanes.update(c, Edit.of(lane, renamed)))
    expect bo.open_tab("/loads").is_visible("Replanned from lane C by Admin")
    bo.send(Server.loads.remove(seen(bo, spar)))
    manager.send(Server.lanes.remove(c, Seen.of(renamed)))
    expect bo.open_tab("/loads/{rewe}").is_visible("Replanned from lane C by Admin")
  })
}
