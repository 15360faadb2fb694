// Saving the plan in the browser, and sharing it between tabs.
import json
import test_tabs { css, open_blank_tab, open_tab, role }
import ../helpers { open_straight, saved }
import ../rules/fixtures { stand, straight_plan }

with test_tabs

test "undo can't erase what another tab has done" {
  tab = open_straight([])
  other = open_tab("/")
  tab.type("Dog's speed", "600")
  expect tab.is_enabled("Undo")
  other.type("Your top speed", "200")
  expect tab.texts(css(".speeds b")) == ["6.0 m/s", "2.0 m/s", "2.0 m"] and tab.is_disabled("Undo")
}

test "a tab that was asleep doesn't erase the keyframe that another has added" {
  tab = open_straight([])
  newer = straight_plan([stand(100, 900, 1300)])
  tab.store(:local, "plan", json.encode(newer), is_heard: false)
  tab.type("Dog's speed", "600")
  expect saved(tab).route == newer.route
}

test "no way of changing the plan overwrites a save that this tab hasn't seen" {
  set_time_limit(120s)
  tab = open_straight([stand(100, 900, 1300), stand(300, 1800, 1300)])
  for speed in ["600", "700"] { tab.type("Dog's speed", speed) }
  tab.click("Undo")
  tab.press_in("Keyframe C", "enter")
  way = each(
    "slider",
    "select",
    "arrow",
    "delete",
    "undo",
    "redo",
    "name",
    "add",
    "remove",
    "replace",
  )
  if way is "name" | "add" | "remove" {
    for step in ["Course", "Jump 1"] { tab.click(step) }
  }

  newer = straight_plan([stand(200, 1000, 1500)])
  tab.store(:local, "plan", json.encode(newer), is_heard: false)
  match way {
    "slider" => tab.type("Your top speed", "200")
    "select" => tab.type("Signal", "Send out")
    "arrow" => tab.press_in("Keyframe C", "left")
    "delete" => tab.press("delete")
    "undo" => tab.click("Undo")
    "redo" => tab.click("Redo")
    "name" => tab.type("Course name", "S")
    "add" => tab.click("Add jump")
    "remove" => tab.click("Delete")
    else => for step in ["Plans", "Sample: Horseshoe", "Replace"] { tab.click(step) }
  }

  // She's shown the newer plan and told why, and nothing is left that could undo it.
  expect saved(tab) == newer and tab.count(css(".keyframe-lane .key")) == 2
  expect tab.count(css(".toast")) == 1 and tab.has_text(css(".toast"), "another tab")
  expect tab.is_disabled("Undo") and tab.is_disabled("Redo")
}

test "the page goes on working when it can't save" {
  tab = open_straight([])
  tab.set_storage_full(true)
  tab.type("Dog's speed", "600")
  expect tab.texts(css(".speeds b")) == ["6.0 m/s", "4.0 m/s", "2.0 m"]
  tab.type("Your top speed", "200")
  expect tab.texts(css(".speeds b")) == ["6.0 m/s", "2.0 m/s", "2.0 m"]
  tab.set_storage_full(false)
  tab.click("Undo")
  expect (saved(tab).dog_speed, saved(tab).handler_speed) == (600, 400)
}

test "the page says so if the saved plan can't be read" {
  tab = open_blank_tab()
  tab.store(:local, "plan", "not a plan")
  tab.visit("/")
  expect tab.has_text(role(:alert), "couldn't be read")
  tab.type("Dog's speed", "600")
  expect saved(tab).dog_speed == 600 and tab.stored(:local, "plan.unread") == "not a plan"
}
