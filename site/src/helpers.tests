// Steps that the page tests share.
import json
import test_tabs { BoundingBox, BrowserTab, css, open_blank_tab }
import ./rules/fixtures { straight_plan }
import ./rules/geometry { Point, ring_width }
import ./rules/plan { Plan }
import ./rules/route { Keyframe }
import ./rules/vector { Vector }

// Opens the page on the straight course that rules/fixtures.tests describes.
pub fn open_straight(keyframes: [Keyframe]) -> BrowserTab { open_plan(straight_plan(keyframes)) }

pub fn open_plan(plan: Plan) -> BrowserTab {
  tab = open_blank_tab()
  tab.store(:local, "plan", json.encode(plan))
  tab.visit("/")
  tab
}

// Where something is drawn in the ring, as "x y".
pub fn drawn_at(tab: BrowserTab, selector: Str) -> Text {
  transform = tab.attribute(css(selector), "transform") else panic("it has no transform")
  (transform.strip_prefix("translate(") else panic("it isn't placed")).cut(')').0
}

// The ground that each match covers in the ring or on the map, in centimeters, as measured on the
// screen.
pub fn ground(tab: BrowserTab, selector: Str) -> List<BoundingBox> {
  if tab.count(css(selector)) == 0 { return [] }
  grass = tab.bounding_box(css(".grass"))
  scale = F64(ring_width) / grass.width
  tab.bounding_boxes(css(selector)).map(box => BoundingBox {
    x: (box.x - grass.x) * scale,
    y: (box.y - grass.y) * scale,
    width: box.width * scale,
    height: box.height * scale,
  })
}

pub fn middle(box: BoundingBox) -> Point {
  Vector { x: box.x + box.width / 2.0, y: box.y + box.height / 2.0 }.point()
}

pub const ring = css("#ring")

// Presses on one point of the ring and moves to another, without letting go.
pub fn pull(tab: BrowserTab, from: (F64, F64), to: (F64, F64)) {
  tab.point_at(ring, from.0, from.1)
  tab.pointer_down()
  tab.point_at(ring, to.0, to.1)
}

pub fn click_grass(tab: BrowserTab, x: F64, y: F64) {
  tab.point_at(ring, x, y)
  tab.pointer_down()
  tab.pointer_up()
}

pub fn saved(tab: BrowserTab) -> Plan {
  json.try_decode<Plan>(tab.stored(:local, "plan") else "") else panic("no plan is saved")
}

// A pixel is about four centimeters of grass.
pub fn is_near(point: Point, x: Int, y: Int) -> Bool { point.distance(Point { x, y }) <= 6 }
