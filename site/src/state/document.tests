import json
import test_tabs { css }
import ../helpers { open_straight, saved }
import ../rules/fixtures { stand, straight_plan }

with test_tabs

test "no way of changing the plan overwrites a save that this tab hasn't seen" {
  set_time_limit(120s)
  tab = open_straight([stand(100, 900, 1300), stand(300, 1800, 1300)])
  for speed in ["600", "700"] { tab.type("Dog's speed", speed) }
  tab.click("Undo")
  tab.press_in("Keyframe C", "enter")
  way = each(
    "slider",
    "select",
    "arrow",
    "delete",
    "undo",
    "redo",
    "name",
    "add",
    "remove",
    "replace",
  )
  if way is "name" | "add" | "remove" {
    for step in ["Course", "Jump 1"] { tab.click(step) }
  }

  newer = straight_plan([stand(200, 1000, 1500)])
  tab.store(:local, "plan", json.encode(newer), is_heard: false)
  match way {
    "slider" => tab.type("Your top speed", "200")
    "select" => tab.type("Signal", "Send out")
    "arrow" => tab.press_in("Keyframe C", "left")
    "delete" => tab.press("delete")
    "undo" => tab.click("Undo")
    "redo" => tab.click("Redo")
    "name" => tab.type("Course name", "S")
    "add" => tab.click("Add jump")
    "remove" => tab.click("Delete")
    else => for step in ["Plans", "Sample: Horseshoe", "Replace"] { tab.click(step) }
  }

  // She's shown the newer plan and told why, and nothing is left that could undo it.
  expect saved(tab) == newer and tab.count(css(".keyframe-lane .key")) == 2
  expect tab.count(css(".toast")) == 1 and tab.has_text(css(".toast"), "another tab")
  expect tab.is_disabled("Undo") and tab.is_disabled("Redo")
}
