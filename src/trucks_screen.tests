// The floor's sheet, read back against the day that `busy_monday` describes.
import test_tabs { BrowserTab, css }
import server/scenarios
import ./account { joined, signed_in }
import ./cold_store { ColdStore, busy_monday, add_lane, enter, open_store, order }
import ./loads { LoadDetails }
import ./main { play }

with scenarios, test_tabs

test "the sheet has each departure in order, and pulls a trolley once for loads that go together" {
  play(() => {
    ColdStore { ann, admin, a, .. } = busy_monday()
    _ = enter(ann, LoadDetails { ..order("Coop", 1, a, "13:00", "17:00"), note: "Tulips" })
    tab = admin.open_tab("/trucks")
    expect tab.has_text(css(".summary"), "12 trolleys to go out, and 7 to pull aside.")
    expect tab.texts(css(".departure time")) == ["13:00", "16:00", "17:00", "18:00"]
    expect tab.texts(css(".departure .lane-tag")) == ["A", "C", "A", "A"]
    expect tab.texts(css(".going-out a")) == ["Aldi", "Spar", "Coop", "Lidl", "Rewe"]
    expect tab.texts(css(".going-out small")) == ["Tulips"]
    expect tab.texts(css(".sheet .status"))
      == ["Pull 3 aside", "Straight out", "Pull 4 aside", "Straight out"]
    expect tab.texts(css(".pulls .load-name")) == ["Lidl × 3 Ann", "Rewe × 4 Bo"]

    tab.type("Day", "2027-03-02")
    expect tab.texts(css(".going-out a")) == ["Edeka"]
    tab.click("Day after")
    expect tab.is_visible("No loads arrive or leave this day.")
  })
}

// Such as "08:00 Lidl In A", for a sheet that has one load in each row.
fn rows(tab: BrowserTab) -> List<Text> {
  [times, names, directions, lanes] =
    ["time", "a", ".direction", ".lane-tag"].map(part => tab.texts(css(".sheet {part}"))) else never
  List.filled_by(times.size, i => "{times[i]} {names[i]} {directions[i]} {lanes[i]}")
}

test "arrivals stand among the departures, after those of their minute and the last to leave first" {
  play(() => {
    (admin, ann) = (signed_in("admin"), joined("Ann"))
    (a, b) = (add_lane(admin, "A", 8), add_lane(admin, "B", 8))
    _ = enter(ann, order("Lidl", 4, a, "08:00", "15:00"))
    _ = enter(ann, order("Aldi", 4, b, "12:30", "19:00"))
    _ = enter(ann, order("Rewe", 4, b, "13:00", "18:00"))
    _ = enter(ann, order("Edeka", 4, a, "13:30", "14:00"))
    _ = enter(ann, order("Spar", 2, a, "15:00", "16:00"))
    _ = enter(ann, order("Netto", 3, a, "15:00", "17:00"))
    tab = ann.open_tab("/trucks")
    expect rows(tab) == [
      "08:00 Lidl In A", "12:30 Aldi In B", "13:00 Rewe In B", "13:30 Edeka In A",
      "14:00 Edeka Out A", "15:00 Lidl Out A", "15:00 Netto In A", "15:00 Spar In A",
      "16:00 Spar Out A", "17:00 Netto Out A", "18:00 Rewe Out B", "19:00 Aldi Out B",
    ]
    expect tab.texts(css(".coming-in"))[4..] == ["Netto × 3 Ann", "Spar × 2 Ann"]
    expect tab.texts(css(".roll-in"))[..2] == ["Roll into A", "Roll into B"]
    expect tab.texts(css(".past time")) == ["08:00"]
    expect tab.has_text(
      css(".summary"),
      "21 trolleys to come in, 21 trolleys to go out, and 0 to pull aside.",
    )
  })
}

test "a day with only arrivals has a sheet, and a load arrives on one day only" {
  play(() => {
    ColdStore { ann, a, b, .. } = open_store()
    _ = enter(ann, order("Lidl", 1, a, "03-02 00:00", "03-04 09:00"))
    _ = enter(ann, order("Aldi", 2, b, "03-02 00:00", "03-04 10:00"))
    _ = enter(ann, order("Rewe", 4, a, "03-02 00:00", "03-04 11:00"))
    tab = ann.open_tab("/trucks")
    expect tab.is_visible("No loads arrive or leave this day.")
    tab.click("Day after")
    expect rows(tab) == ["00:00 Rewe In A", "00:00 Lidl In A", "00:00 Aldi In B"]
    expect tab.has_text(css(".summary"), "7 trolleys to come in, 0 trolleys to go out")
    tab.click("Day after")
    expect tab.is_visible("No loads arrive or leave this day.")
  })
}
