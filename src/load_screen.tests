// A load's own screen, read back against the day that `busy_monday` describes.
import test_tabs { BrowserTab, css }
import server/scenarios { TestClient, becomes_true, wait }
import ./cold_store { ColdStore, busy_monday, enter, open_store, order }
import ./main { play }

with scenarios, test_tabs

fn open_load(client: TestClient, customer: Str) -> BrowserTab {
  tab = client.open_tab("/loads")
  tab.click(customer)
  tab
}

test "a load's screen shows who is in its way, whose way it's in, and each lane" {
  play(() => {
    tab = open_load(busy_monday().ann, "Lidl")
    expect tab.texts(css(".stats dd")) == ["3", "A", "Mon 1 Mar 12:00", "Mon 1 Mar 17:00"]
    expect tab.texts(css(".load b")) == ["Rewe", "Lidl", "Lidl", "Aldi"]
    expect tab.texts(css(".in-the-way .load-name")) == ["Rewe × 4 Bo"]
    expect tab.texts(css(".held-up .load-name")) == ["Aldi × 2 Bo"]
    expect tab.texts(css(".verdict"))
      == ["Nothing to pull aside", "7 trolleys to pull aside", "No room"]
    expect tab.texts(css(".offer button")) == ["Move to B"]

    tab.click("Move Lidl to lane B")
    expect tab.texts(css(".stats dd"))[1] == "B" and tab.is_visible("Nothing is in its way.")
    expect tab.has_text(css(".last-change"), "Last moved by Ann")
  })
}

test "a planner can choose a lane that's shown to be worse" {
  play(() => {
    ColdStore { ann, a, b, .. } = open_store()
    _ = enter(ann, order("Aldi", 2, a, "11:00", "13:00"))
    _ = enter(ann, order("Lidl", 3, b, "12:00", "17:00"))
    tab = open_load(ann, "Lidl")
    tab.click("Move Lidl to lane A")
    expect tab.texts(css(".stats dd"))[1] == "A" and tab.is_visible("Blocks 1 load")
  })
}

test "another planner's load has no buttons, and says why" {
  play(() => {
    tab = open_load(busy_monday().bo, "Lidl")
    expect tab.is_visible("That load is another planner's.")
    expect tab.count(css("main :is(button, .button)")) == 0
  })
}

test "a lock takes away the planner's buttons while they watch, and unlocking brings them back" {
  play(() => {
    ColdStore { ann, admin, .. } = busy_monday()
    (hers, office) = (open_load(ann, "Lidl"), open_load(admin, "Lidl"))
    expect not hers.is_visible("Lock")
    office.click("Lock")
    expect becomes_true(5s, () => {
      hers.is_visible("That load is locked. Ask the floor manager to unlock it.")
    })

    expect hers.count(css("main :is(button, .button)")) == 0
    expect hers.has_text(css(".last-change"), "Locked by Admin")
    office.click("Unlock")
    expect becomes_true(5s, () => hers.is_visible("Move Lidl to lane B"))
  })
}

test "a move that's overtaken by a lock is refused, in words" {
  play(() => {
    ColdStore { ann, admin, .. } = busy_monday()
    (hers, office) = (open_load(ann, "Lidl"), open_load(admin, "Lidl"))
    hers.set_network(:late_request(2s), only: "/_calls/loads/move")
    hers.click("Move Lidl to lane B")
    office.click("Lock")
    wait(10s)
    expect hers.has_text(css("#notices"), "That load is locked.")
    expect hers.texts(css(".stats dd"))[1] == "A"
  })
}

test "a planner changes a load, and then removes it" {
  play(() => {
    tab = open_load(busy_monday().ann, "Lidl")
    tab.click("Change")
    tab.type("Leaves at", "18:00")
    tab.type("Note for the floor", "Roses, keep at 2 °C")
    tab.click("Save")
    expect tab.is_visible("Roses, keep at 2 °C") and tab.is_visible("Nothing is in its way.")

    tab.click("Remove")
    tab.click("Remove it")
    expect tab.address() == "/loads" and tab.is_visible("Lidl has been removed.")
    expect tab.texts(css("tbody a")) == ["Aldi", "Spar", "Rewe", "Edeka"]
  })
}

test "a load that has rolled in isn't offered other lanes" {
  play(() => {
    tab = open_load(busy_monday().bo, "Aldi")
    expect tab.count(css(".offer")) == 0 and tab.has_text(css("main"), "already rolled in")
  })
}
