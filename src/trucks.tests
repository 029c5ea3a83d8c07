// What the server does when a truck is put off, mostly on the day that `late_monday` describes.
import server/scenarios { move_clock }
import ./cold_store {
  ColdStore, LateDay, StuckDay, changing, departures_of, enter, late_monday, lidl_late, on_time,
  open_store, order, putting_off, refusal, seen, stuck_monday,
}
import ./listing
import ./loads { LoadDetails }
import ./main { play }
import ./replan
import ./state { Move }

with scenarios

test "a truck's loads are put off in every lane, and say who did it" {
  play(() => {
    LateDay { store, lidl_a, lidl_b, rewe } = late_monday()
    expect store.admin.send(putting_off(store.admin, each(lidl_a, lidl_b))) == 3
    expect departures_of(store.ann) == lidl_late
    expect store.ann.send(Server.loads.details(lidl_b))
      == order("Lidl", 3, store.b, "11:00", "15:30")

    pages = [lidl_a, lidl_b, rewe].map(id => store.ann.send(Server.listing.one(id)))
    expect pages.map(it => "{it.last_change.name} {it.changed_by}")
      == ["changed Admin", "changed Admin", "entered Ann"]
    expect pages.all(it => it.listed.is_mine)
  })
}

test "capitals and spaces at either end make no difference to a name, but anything else does" {
  play(() => {
    (name, rise) = each(("LIDL", 3), (" lidl\u{a0}", 3), ("Lidl Nord", 0), ("Li dl", 0))
    LateDay { store, lidl_a, .. } = late_monday(customer_in_b: name)
    expect store.ann.send(putting_off(store.ann, lidl_a)) == rise
    in_b = "B {name} {if rise > 0 { "15:30" } else { "15:00" }}"
    expect ["A Lidl 15:30", in_b].all(it => departures_of(store.ann).has(it))
  })
}

test "a load that leaves a minute apart, or at that time on another day, is on another truck" {
  play(() => {
    ColdStore { ann, a, .. } = open_store()
    ids = ["15:00", "14:59", "15:01", "03-02 15:00"].map(leaves => {
      enter(ann, order("Grønn", 1, a, "08:00", leaves))
    })

    _ = enter(ann, order("GRØNN", 1, a, "08:00", "15:00"))
    _ = ann.send(putting_off(ann, ids[0]))
    expect departures_of(ann)
      == ["A GRØNN 15:30", "A Grønn 14:59", "A Grønn 15:00", "A Grønn 15:01", "A Grønn 15:30"]
  })
}

test "only a floor manager puts off a truck that takes another planner's load" {
  play(() => {
    LateDay { store, lidl_a, rewe, .. } = late_monday()
    ColdStore { ann, bo, admin, c, .. } = store
    _ = enter(bo, order("Lidl", 1, c, "12:00", "15:00"))
    expect refusal(ann, putting_off(ann, lidl_a))
      == "Nothing was put off, since this truck also takes a load from lane C. That load is another planner's."
    expect refusal(bo, putting_off(bo, rewe)) == "That load is another planner's."
    expect departures_of(ann) == (on_time + ["C Lidl 15:00"]).sorted()

    _ = admin.send(putting_off(admin, lidl_a))
    expect departures_of(ann) == (lidl_late + ["C Lidl 15:30"]).sorted()
  })
}

test "nobody puts off a truck that takes a locked load, and another truck's lock doesn't matter" {
  play(() => {
    LateDay { store, lidl_a, lidl_b, rewe } = late_monday()
    ColdStore { ann, admin, .. } = store
    admin.send(Server.loads.set_locked(seen(admin, lidl_b), true))
    pressing = putting_off(ann, lidl_a)
    why =
      "Nothing was put off, since this truck also takes a load from lane B. That load is locked."
    expect refusal(ann, pressing) == "{why} Ask the floor manager to unlock it."
    expect refusal(admin, pressing) == "{why} Unlock it first."
    expect refusal(admin, putting_off(ann, lidl_b)) == "That load is locked. Unlock it first."
    expect departures_of(ann) == on_time
    expect refusal(ann, putting_off(ann, rewe)) == ""
  })
}

test "no load is put off if one of the truck's lanes would overflow" {
  play(() => {
    LateDay { store, lidl_a, .. } = late_monday()
    ColdStore { ann, bo, b, .. } = store
    _ = enter(ann, order("Lidl", 1, b, "12:00", "15:00"))
    spar = enter(bo, order("Spar", 6, b, "15:29", "18:00"))
    before = departures_of(ann)
    expect refusal(ann, putting_off(ann, lidl_a))
      == "Nothing was put off, since lane B would be 4 places short on Mon 1 Mar 15:29."
    expect departures_of(ann) == before

    _ = bo.send(changing(bo, spar, order("Spar", 6, b, "15:30", "18:00")))
    expect refusal(ann, putting_off(ann, lidl_a)) == ""
  })
}

test "a yes is refused if the pressed load has since got another time or customer, or has gone" {
  play(() => {
    LateDay { store, lidl_a, .. } = late_monday()
    ColdStore { ann, a, .. } = store
    pressing = putting_off(ann, lidl_a)
    for (customer, leaves, why) in [
      ("Lidl", "14:59", "This truck's time has already changed."),
      ("Lidl", "03-02 15:00", "This truck's time has already changed."),
      ("Rewe", "15:00", "Nothing was put off, since this load is now for Rewe."),
    ] {
      _ = ann.send(changing(ann, lidl_a, order(customer, 4, a, "08:00", leaves)))
      expect refusal(ann, pressing) == why
    }

    ann.send(Server.loads.remove(seen(ann, lidl_a)))
    expect refusal(ann, pressing) == "That load has been removed."
    expect departures_of(ann) == on_time[1..]
  })
}

test "no other change stops a yes, and it takes a load that has since joined the truck" {
  play(() => {
    LateDay { store, lidl_a, .. } = late_monday()
    ColdStore { ann, a, c, .. } = store
    pressing = putting_off(ann, lidl_a)
    edited = LoadDetails { ..order("LIDL", 5, a, "07:00", "15:00"), note: "Tulips" }
    _ = ann.send(changing(ann, lidl_a, edited))
    _ = enter(ann, order("Lidl", 1, c, "12:00", "15:00"))
    _ = ann.send(pressing)
    expect departures_of(ann).filter(it => it.ends_with("15:30"))
      == ["A LIDL 15:30", "B Lidl 15:30", "C Lidl 15:30"]
    expect ann.send(Server.loads.details(lidl_a)).note == "Tulips"
  })
}

test "a truck can be put off until its loads are history" {
  play(() => {
    LateDay { store, lidl_a, rewe, .. } = late_monday()
    ann = store.ann
    move_clock(28h + 59m)
    expect refusal(ann, putting_off(ann, lidl_a)) == ""
    move_clock(2m)
    expect refusal(ann, putting_off(ann, rewe))
      == "That load left over a day ago, so it can't be changed."
  })
}

test "a replanned load still says so once it's put off" {
  play(() => {
    StuckDay { store, rewe, .. } = stuck_monday()
    ColdStore { bo, admin, .. } = store
    day = bo.send(Server.listing.day(none)).day
    plan = admin.send(Server.replan.propose(day, [])).better else panic("there's a better plan")
    moves =
      plan.moves.map(it => Move { id: it.load.id, was: it.load.placement, lane_id: it.new_lane_id })
    admin.send(Server.replan.apply(moves, plan.saving))
    _ = bo.send(putting_off(bo, rewe))
    page = bo.send(Server.listing.one(rewe))
    expect page.changed_by == "Bo" and page.listed.replanned?.from_lane == "A"
  })
}
