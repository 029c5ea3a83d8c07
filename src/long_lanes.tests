// Wherever a lane is drawn, all of it is in view.
import test_tabs { BoundingBox, BrowserTab, css }
import server/scenarios
import ./cold_store { ColdStore, add_lane, enter, open_store, order }
import ./main { play }

with scenarios, test_tabs

fn is_inside(part: BoundingBox, whole: BoundingBox) -> Bool {
  whole.x - 0.5 <= part.x and part.x + part.width <= whole.x + whole.width + 0.5
}

test "a long lane's loads and back wall are in view, on Floor and on a load's own screen" {
  set_time_limit(2m)
  play(() => {
    (length, width) = each((30, 390), (60, 390), (60, 1280))
    ColdStore { ann, manager, .. } = open_store()
    d = add_lane(manager, "D", length)
    lidl = enter(ann, order("Lidl", 6, d, "08:00", "15:00"))
    _ = enter(ann, order("Rewe", 4, d, "09:00", "18:00"))
    tab = ann.open_tab("/")
    tab.resize(width, 800)
    for (address, frame) in [("/", ".lanes"), ("/loads/{lidl}", ".drawing")] {
      tab.visit(address)
      in_view = tab.bounding_box(css(frame))
      parts = tab.bounding_boxes(css("[aria-label='Lane D'] :is(.places, .load)"))
      expect parts.size == 3 and parts.all(it => is_inside(it, in_view))
      expect in_view.x + in_view.width <= F64(width)
      expect tab.attribute(css(".trapped"), "href") == "/loads/{lidl}"
    }
  })
}
