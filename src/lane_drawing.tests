// Wherever a lane is drawn, all of it is in view.
import test_tabs { BoundingBox, BrowserTab, css }
import server/scenarios
import ./cold_store { ColdStore, add_lane, enter, open_store, order }
import ./main { play }

with scenarios, test_tabs

fn is_inside(part: BoundingBox, whole: BoundingBox) -> Bool {
  whole.x - 0.5 <= part.x and part.x + part.width <= whole.x + whole.width + 0.5
}

test "a long lane's loads and back wall are in view, on Floor and on a load's own screen" {
  set_time_limit(2m)
  play(() => {
    (length, width) = each((30, 390), (60, 390), (60, 1280))
    ColdStore { ann, admin, .. } = open_store()
    d = add_lane(admin, "D", length)
    lidl = enter(ann, order("Lidl", 6, d, "08:00", "15:00"))
    _ = enter(ann, order("Rewe", 4, d, "09:00", "18:00"))
    tab = ann.open_tab("/")
    tab.resize(width, 800)
    for (address, frame) in [("/", ".lanes"), ("/loads/{lidl}", ".drawing")] {
      tab.visit(address)
      in_view = tab.bounding_box(css(frame))
      parts = tab.bounding_boxes(css("[aria-label='Lane D'] :is(.places, .load)"))
      expect parts.size == 3 and parts.all(it => is_inside(it, in_view))
      expect in_view.x + in_view.width <= F64(width)
      expect tab.attribute(css(".trapped"), "href") == "/loads/{lidl}"
    }
  })
}

// Every lane that's drawn is inside its frame, and each load can be seen, in its own places.
fn check_drawings(tab: BrowserTab, frame: Str, lanes: [Text]) {
  expect not tab.overflows_horizontally(css("html, {frame}"))
  for name in lanes {
    drawn = "{frame} [aria-label='Lane {name}']"
    (lane, loads) =
      (tab.bounding_box(css("{drawn} .places")), tab.bounding_boxes(css("{drawn} .load")))
    expect is_inside(lane, tab.bounding_box(css(frame)))
    expect loads.all(it => is_inside(it, lane) and it.width >= 2.0)
    for i in 1..loads.size {
      expect loads[i - 1].x + loads[i - 1].width <= loads[i].x + 0.5
    }
  }
}

test "lanes of any length fit each screen that draws them, at any width from 390 pixels" {
  set_time_limit(3m)
  play(() => {
    (longest, long_name) = each((14, "D"), (24, "D"), (60, "D"), (60, "WWWWWWWWWWWW"))
    ColdStore { ann, admin, .. } = open_store()
    (long, short) = (add_lane(admin, long_name, longest), add_lane(admin, "E", 1))
    _ = enter(ann, order("Spar", 1, short, "08:00", "15:00"))

    // Each but the first and the last is both trapped and in the way.
    ids = List.filled_by(4, i => {
      enter(ann, order("Blumen Hoffmann", [1, 1, 7, 1][i], long, "0{5 + i}:00", "1{5 + i}:00"))
    })

    tab = admin.open_tab("/")
    for address in ["/", "/loads/{ids[0]}", "/lanes"] {
      tab.visit(address)
      for width in [390, 639, 640, 800, 1024, 1120, 1280, 1920] {
        tab.resize(width, 800)
        match address {
          "/" => check_drawings(tab, ".lanes", [long_name, "E"])
          "/lanes" => expect not tab.overflows_horizontally(css("html, .lane-places"))
          else => check_drawings(tab, ".drawing", [long_name])
        }
      }
    }
  })
}
