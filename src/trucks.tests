// The floor's sheet, read back against the day that `busy_monday` describes.
import test_tabs { css }
import server/scenarios
import ./cold_store { ColdStore, busy_monday, enter, order }
import ./loads { LoadDetails }
import ./main { play }

with scenarios, test_tabs

test "the sheet has each departure in order, and pulls a trolley once for loads that go together" {
  play(() => {
    ColdStore { ann, manager, a, .. } = busy_monday()
    _ = enter(ann, LoadDetails { ..order("Coop", 1, a, "13:00", "17:00"), note: "Tulips" })
    tab = manager.open_tab("/trucks")
    expect tab.has_text(css(".summary"), "12 trolleys to go out, and 7 to pull aside.")
    expect tab.texts(css(".sheet time")) == ["13:00", "16:00", "17:00", "18:00"]
    expect tab.texts(css(".sheet .lane-tag")) == ["A", "C", "A", "A"]
    expect tab.texts(css(".going-out a")) == ["Aldi", "Spar", "Coop", "Lidl", "Rewe"]
    expect tab.texts(css(".going-out small")) == ["Tulips"]
    expect tab.texts(css(".sheet .status"))
      == ["Pull 3 aside", "Straight out", "Pull 4 aside", "Straight out"]
    expect tab.texts(css(".pulls .load-name")) == ["Lidl × 3 Ann", "Rewe × 4 Bo"]

    tab.type("Day", "2027-03-02")
    expect tab.texts(css(".going-out a")) == ["Edeka"]
    tab.click("Day after")
    expect tab.is_visible("No loads leave this day.")
  })
}
