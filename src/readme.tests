// The example in README.md, step by step.
import test_tabs { BrowserTab, css }
import server/scenarios { move_clock }
import ./account { signed_in }
import ./cold_store { fill_in, floor_count }
import ./main { play }

with scenarios, test_tabs

fn go_to_tomorrow(tab: BrowserTab) {
  tab.click(css("nav a", text: "Floor"))
  tab.click("Day after")
}

test "a first plan goes as README.md says, at any time of day" {
  play(() => {
    move_clock(each(0h, 13h + 50m))
    tab = signed_in("admin").open_tab("/lanes")
    for (name, length) in [("A", "10"), ("B", "6")] {
      tab.type("Name", name)
      tab.type("Length", length)
      tab.click("Add lane")
    }

    for (customer, trolleys, arrives, leaves, verdict) in [
      ("Lidl", 4, "08:00", "15:00", "Nothing to pull aside"),
      ("Rewe", 3, "09:00", "18:00", "3 trolleys to pull aside"),
    ] {
      go_to_tomorrow(tab)
      tab.click("New load")
      fill_in(tab, customer, trolleys, arrives, leaves)
      expect tab.texts(css(".verdict"))[0] == verdict
      tab.click("Lane A")
      tab.click("Add to the plan")
    }

    go_to_tomorrow(tab)
    expect floor_count(tab) == "3 trolleys" and tab.is_visible("Show 15:00 · lane A")
    expect tab.texts(css(".trapped-loads a, .blocking-loads a")) == ["Lidl", "Rewe"]
    expect tab.is_visible("Rewe in lane B would save 3.")

    tab.click(css("button", text: "Move to B"))
    expect floor_count(tab) == "0 trolleys" and tab.is_visible("No truck has to wait this day.")
  })
}
