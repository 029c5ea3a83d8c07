// Loads that enter a lane in one minute. They go in with the last to leave first, and then stay so.
import test_tabs { css }
import server/scenarios { TestClient, kill, move_clock, start }
import ./cold_store {
  ColdStore, at, changing, enter, fill_in, floor_count, open_store, order, put_off, seen,
}
import ./listing
import ./loads
import ./main { play }
import ./people { invited }
import ./replan

with scenarios, test_tabs

// Ann's 3 trolleys for Rewe and 4 for Lidl enter lane A at 11:00, and Lidl leaves at 15:00. This
// also returns Rewe's id.
fn rewe_and_lidl(rewe_leaves: Str = "15:15") -> (ColdStore, Text) {
  store = open_store()
  rewe = enter(store.ann, order("Rewe", 3, store.a, "11:00", rewe_leaves))
  _ = enter(store.ann, order("Lidl", 4, store.a, "11:00", "15:00"))
  (store, rewe)
}

fn from_entrance(client: TestClient) -> List<Text> { client.open_tab("/").texts(css(".load b")) }

fn arrivals(client: TestClient) -> List<Text> {
  client.open_tab("/trucks").texts(css(".coming-in a"))
}

test "a load that's put off stays at the entrance, and traps the one behind it" {
  play(() => {
    ann = rewe_and_lidl().0.ann
    move_clock(4h)
    sheet = ann.open_tab("/trucks")
    put_off(sheet, "Lidl in lane A")
    expect sheet.is_visible("Lidl now leaves at 15:30. That means 4 more trolleys to pull aside.")
    if each(false, true) {
      kill()
      start([])
    }

    expect floor_count(ann.open_tab("/")) == "4 trolleys" and from_entrance(ann) == ["Lidl", "Rewe"]
    expect ann.open_tab("/").texts(css(".trapped b")) == ["Rewe"]
    expect arrivals(ann) == ["Rewe", "Lidl"]
    expect ann.open_tab("/trucks").texts(css(".departure :is(time, .status)"))
      == ["15:15", "Pull 4 aside", "15:30", "Straight out"]
  })
}

test "a load that's put off before it rolls in goes in first" {
  play(() => {
    ann = rewe_and_lidl().0.ann
    sheet = ann.open_tab("/trucks")
    put_off(sheet, "Lidl in lane A")
    expect sheet.is_visible("Lidl now leaves at 15:30.")
    expect floor_count(ann.open_tab("/")) == "0 trolleys" and arrivals(ann) == ["Lidl", "Rewe"]
  })
}

test "the form counts what's in the way of an earlier departure, which can be taken back" {
  play(() => {
    (ColdStore { ann, a, .. }, rewe) = rewe_and_lidl()
    move_clock(4h)
    form = ann.open_tab("/loads/{rewe}/edit")
    form.type("Leaves at", "14:30")
    expect form.texts(css(".verdict"))[0] == "4 trolleys to pull aside"
    form.click("Save")
    expect floor_count(ann.open_tab("/")) == "4 trolleys"
    expect form.texts(css(".in-the-way .load-name")) == ["Lidl × 4 Ann"]

    _ = ann.send(changing(ann, rewe, order("Rewe", 3, a, "11:00", "15:15")))
    expect floor_count(ann.open_tab("/")) == "0 trolleys"
  })
}

test "loads that are entered afterwards take their places as if they had come together" {
  play(() => {
    ColdStore { ann, a, .. } = open_store()
    lidl = enter(ann, order("Lidl", 4, a, "08:00", "15:00"))
    _ = enter(ann, order("Rewe", 3, a, "08:00", "15:15"))
    expect floor_count(ann.open_tab("/")) == "0 trolleys" and from_entrance(ann) == ["Lidl", "Rewe"]
    _ = ann.send(changing(ann, lidl, order("Lidl", 4, a, "08:00", "18:00")))
    expect floor_count(ann.open_tab("/")) == "4 trolleys" and from_entrance(ann) == ["Lidl", "Rewe"]
  })
}

test "a lock or more trolleys leave a load in its place, and a corrected arrival gives it a new one" {
  play(() => {
    ColdStore { ann, a, .. } = open_store()
    flo = invited("Flo", :manager).0
    _ = enter(ann, order("Rewe", 3, a, "08:00", "15:15"))
    lidl = enter(ann, order("Lidl", 4, a, "08:00", "15:00"))
    put_off(ann.open_tab("/trucks"), "Lidl in lane A")
    expect floor_count(ann.open_tab("/")) == "4 trolleys"

    for is_locked in [true, false] {
      flo.send(Server.loads.set_locked(seen(flo, lidl), is_locked))
    }

    for (arrives, count, at_entrance) in [
      ("08:00", "5 trolleys", "Lidl"),
      ("08:01", "5 trolleys", "Lidl"),
      ("08:00", "0 trolleys", "Rewe"),
    ] {
      _ = ann.send(changing(ann, lidl, order("Lidl", 5, a, arrives, "15:30")))
      expect floor_count(ann.open_tab("/")) == count and from_entrance(ann)[0] == at_entrance
    }
  })
}

test "a new load is weighed and saved against the departure that its neighbor went in with" {
  play(() => {
    ColdStore { ann, a, .. } = open_store()
    rewe = enter(ann, order("Rewe", 3, a, "08:00", "15:00"))
    _ = ann.send(changing(ann, rewe, order("Rewe", 3, a, "08:00", "14:00")))
    form = ann.open_tab("/new-load")
    fill_in(form, "Lidl", 4, "08:00", "15:01")
    expect form.texts(css(".verdict"))[0] == "Nothing to pull aside"
    form.type("Leaves at", "15:00")
    expect form.texts(css(".verdict"))[0] == "4 trolleys to pull aside"
    expect form.texts(css(".offer small"))[0] == "Blocks Rewe (Ann)."

    form.click("Lane A")
    form.click("Add to the plan")
    expect floor_count(ann.open_tab("/")) == "4 trolleys" and from_entrance(ann) == ["Lidl", "Rewe"]
  })
}

test "loads that were to leave together keep their order too" {
  play(() => {
    ann = rewe_and_lidl(rewe_leaves: "15:00").0.ann
    move_clock(4h)
    expect arrivals(ann) == ["Rewe", "Lidl"]
    (late, count) = each(("Rewe", "0 trolleys"), ("Lidl", "4 trolleys"))
    put_off(ann.open_tab("/trucks"), "{late} in lane A")
    expect floor_count(ann.open_tab("/")) == count and arrivals(ann) == ["Rewe", "Lidl"]
  })
}

test "suggestions and replans go by the order in which standing loads went in" {
  play(() => {
    ColdStore { ann, admin, a, b, .. } = open_store()
    _ = enter(ann, order("Rewe", 3, a, "08:00", "15:15"))
    lidl = enter(ann, order("Lidl", 4, a, "08:00", "15:00"))
    _ = ann.send(changing(ann, lidl, order("Lidl", 4, a, "08:00", "15:30")))

    // Spar traps Aldi, and in lane A it would be pulled aside for Rewe, but not for Lidl.
    _ = enter(ann, order("Aldi", 1, b, "08:00", "13:00"))
    spar = enter(ann, order("Spar", 2, b, "12:00", "15:20"))
    expect ann.send(Server.listing.one(spar)).offers.map(it => it.prospect.pulls.total())
      == [2, 2, 0]
    plan = admin.send(Server.replan.propose(at("12:00").day, [])).better
    expect plan?.day_before == 6 and plan?.day_after == 4
  })
}
