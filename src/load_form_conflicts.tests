// A planner and the floor manager change one load's times at once. A day and its time are one
// choice.
import test_tabs { BrowserTab, css }
import server/scenarios { wait }
import ../share/store_time { WallTime }
import ./cold_store { ColdStore, at, changing, enter, open_store, order, putting_off, seen }
import ./loads { LoadDetails }
import ./main { play }

with scenarios, test_tabs

test "a truck is put off over midnight, and its planner keeps all of her departure or takes all of his" {
  play(() => {
    (field, typed, choice, leaves) = each(
      ("Leaves at", "23:55", "Keep mine", "23:55"),
      ("Leaves at", "23:55", "Use theirs", "03-02 00:15"),
      ("Leaves on", "2027-03-02", "Keep mine", "03-02 23:45"),
      ("Leaves on", "2027-03-02", "Use theirs", "03-02 00:15"),
    )
    ColdStore { ann, admin, a, .. } = open_store()
    spar = enter(ann, order("Spar", 2, a, "20:00", "23:45"))
    form = ann.open_tab("/loads/{spar}/edit")
    form.type(field, typed)
    _ = admin.send(putting_off(admin, spar))
    wait(each(0s, 5s))  // The form may have heard of that, or not.
    form.click("Save")
    expect form.has_text(css(".field-error"), "This changed to “2027-03-02 00:15”")
    form.click(choice)
    form.click("Save")
    expect ann.send(Server.loads.details(spar)) == order("Spar", 2, a, "20:00", leaves)
  })
}

test "a new note is saved with the departure that the truck was put off to" {
  play(() => {
    ColdStore { ann, admin, a, .. } = open_store()
    spar = enter(ann, order("Spar", 2, a, "20:00", "23:45"))
    form = ann.open_tab("/loads/{spar}/edit")
    form.type("Note for the floor", "Tulips")
    _ = admin.send(putting_off(admin, spar))
    wait(5s)
    form.click("Save")
    expect not form.is_visible("Keep mine")
    form.click("Save")
    expect ann.send(Server.loads.details(spar))
      == LoadDetails { ..order("Spar", 2, a, "20:00", "03-02 00:15"), note: "Tulips" }
  })
}

// Types just the parts that differ from what the form began with.
fn retype(form: BrowserTab, verb: Str, was: WallTime, mine: WallTime) {
  if mine.day != was.day { form.type("{verb} on", "{mine.day}") }
  if mine.time != was.time { form.type("{verb} at", "{mine.time}".first_bytes(5)) }
  if mine.is_second != was.is_second { form.click("{verb} after the clocks have gone back") }
}

// The first 02:30 on the night that the clocks go back, and a change to each of its parts.
fn around_the_repeated_hour() -> (WallTime, List<WallTime>) {
  was = at("10-31 02:30")
  (was, [at("10-30 02:30"), at("10-31 02:45"), WallTime { ..was, is_second: true }])
}

fn load_with(verb: Str, time: WallTime, lane_id: Str) -> LoadDetails {
  load = order("Spar", 2, lane_id, "10-29 12:00", "11-02 12:00")
  if verb == "Arrives" {
    LoadDetails { ..load, arrives: time }
  } else {
    LoadDetails { ..load, leaves: time }
  }
}

test "whichever parts of a time two people change, one person's whole time is saved" {
  set_time_limit(2m)
  play(() => {
    ColdStore { ann, admin, a, .. } = open_store()
    (verb, choice) = (each("Arrives", "Leaves"), each("Keep mine", "Use theirs"))
    (was, changes) = around_the_repeated_hour()
    for mine in changes {
      for theirs in changes.filter(it => it != mine) {
        spar = enter(ann, load_with(verb, was, a))
        form = ann.open_tab("/loads/{spar}/edit")
        retype(form, verb, was, mine)
        _ = admin.send(changing(admin, spar, load_with(verb, theirs, a)))
        wait(5s)
        for button in ["Save", choice, "Save"] { form.click(button) }
        expect ann.send(Server.loads.details(spar))
          == load_with(verb, if choice == "Keep mine" { mine } else { theirs }, a)
        ann.send(Server.loads.remove(seen(ann, spar)))
      }
    }
  })
}

test "typing that comes back after a reload or Back isn't mixed with someone else's time" {
  set_time_limit(2m)
  play(() => {
    ColdStore { ann, admin, a, .. } = open_store()
    (verb, is_reload) = (each("Arrives", "Leaves"), each(true, false))
    (was, changes) = around_the_repeated_hour()
    for mine in changes {
      for theirs in changes.filter(it => it != mine) + [was] {
        spar = enter(ann, load_with(verb, was, a))
        form = ann.open_tab("/loads/{spar}/edit")
        retype(form, verb, was, mine)
        if not is_reload { form.click("Lanes") }
        _ = admin.send(changing(admin, spar, load_with(verb, theirs, a)))
        if is_reload { form.reload() } else { form.back() }
        form.click("Save")

        // The page only puts typing back over what it was typed over.
        expect ann.send(Server.loads.details(spar))
          == load_with(verb, if theirs == was { mine } else { theirs }, a)
        ann.send(Server.loads.remove(seen(ann, spar)))
      }
    }
  })
}
