// Steps that the page tests share.
import json
import test_tabs { BrowserTab, css, open_blank_tab }
import ./rules/fixtures { straight_plan }
import ./rules/route { Keyframe }

// Opens the page on the straight course that rules/fixtures.tests describes.
pub fn open_straight(keyframes: [Keyframe]) -> BrowserTab {
  tab = open_blank_tab()
  tab.store(:local, "plan", json.encode(straight_plan(keyframes)))
  tab.visit("/")
  tab
}

// Where something is drawn in the ring, as "x y".
pub fn drawn_at(tab: BrowserTab, selector: Str) -> Text {
  transform = tab.attribute(css(selector), "transform") else panic("it has no transform")
  (transform.strip_prefix("translate(") else panic("it isn't placed")).cut(')').0
}
