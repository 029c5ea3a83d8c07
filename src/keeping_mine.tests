// A planner and the floor manager change one load's times at once. A day and its time are one
// choice.
import test_tabs { BrowserTab, css }
import server/scenarios { wait }
import ./cold_store { ColdStore, at, changing, enter, open_store, order, putting_off }
import ./loads { LoadDetails }
import ./main { play }

with scenarios, test_tabs

// The first Save stops to ask.
fn save_with(form: BrowserTab, choice: Str) {
  form.click("Save")
  form.click(choice)
  form.click("Save")
}

test "a truck is put off over midnight, and its planner keeps all of her departure or takes all of his" {
  play(() => {
    (field, typed, choice, leaves) = each(
      ("Leaves at", "23:55", "Keep mine", "23:55"),
      ("Leaves at", "23:55", "Use theirs", "03-02 00:15"),
      ("Leaves on", "2027-03-02", "Keep mine", "03-02 23:45"),
      ("Leaves on", "2027-03-02", "Use theirs", "03-02 00:15"),
    )
    ColdStore { ann, manager, a, .. } = open_store()
    spar = enter(ann, order("Spar", 2, a, "20:00", "23:45"))
    form = ann.open_tab("/loads/{spar}/edit")
    form.type(field, typed)
    _ = manager.send(putting_off(manager, spar))
    wait(5s)
    save_with(form, choice)
    expect ann.send(Server.loads.details(spar)) == order("Spar", 2, a, "20:00", leaves)
  })
}

test "a new note is saved with the departure that the truck was put off to" {
  play(() => {
    ColdStore { ann, manager, a, .. } = open_store()
    spar = enter(ann, order("Spar", 2, a, "20:00", "23:45"))
    form = ann.open_tab("/loads/{spar}/edit")
    form.type("Note for the floor", "Tulips")
    _ = manager.send(putting_off(manager, spar))
    wait(5s)
    form.click("Save")
    expect not form.is_visible("Keep mine")
    form.click("Save")
    expect ann.send(Server.loads.details(spar))
      == LoadDetails { ..order("Spar", 2, a, "20:00", "03-02 00:15"), note: "Tulips" }
  })
}
