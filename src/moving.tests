// Moving trolleys that are standing in the store. A move is entered when it happens, or afterwards.
import test_tabs { BrowserTab, css }
import server/scenarios { TestClient }
import ./cold_store { ColdStore, enter, open_store, order, refusal }
import ./main { play }
import ./loads

with scenarios, test_tabs

const standing_in_b = "These trolleys are standing in lane B. Enter their move when it happens."

// Ann's six trolleys for Lidl fill lane B from 08:00 to 18:00. This also returns their load's id.
fn lidl_in_b() -> (ColdStore, Text) {
  store = open_store()
  lidl = enter(store.ann, order("Lidl", 6, store.b, "08:00", "18:00"))
  (store, lidl)
}

fn save_in(form: BrowserTab, lane: Str, arrives: Str) {
  form.type("Arrives at", arrives)
  form.click("Lane {lane}")
  form.click("Save")
}

// How full Floor shows lanes A, B and C to be now.
fn taken(client: TestClient) -> List<Text> { client.open_tab("/").texts(css(".taken")) }

test "a move for later is refused, so the trolleys stay on the floor and keep their places" {
  play(() => {
    (ColdStore { ann, bo, b, .. }, lidl) = lidl_in_b()
    form = ann.open_tab("/loads/{lidl}/edit")
    save_in(form, "A", "13:00")
    expect taken(bo) == ["0/10", "6/6", "0/4"]
    expect refusal(bo, Server.loads.add(order("Aldi", 6, b, "11:00", "16:00")))
      == "Lane B has room for none of these trolleys on Mon 1 Mar 11:00."

    expect form.is_visible(standing_in_b)
    expect form.value("Arrives at") == "13:00" and form.is_checked("Lane A")
    expect ann.send(Server.loads.details(lidl)) == order("Lidl", 6, b, "08:00", "18:00")
  })
}
