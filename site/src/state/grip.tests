import test_tabs { BrowserTab, css, open_blank_tab, wait }
import ../helpers { drawn_at, is_near, ring, saved }

with test_tabs

fn open_phone() -> BrowserTab {
  tab = open_blank_tab()
  tab.add_touch_screen()
  tab.resize(390, 844)
  tab.visit("/")
  tab
}

fn keyframe_at(tab: BrowserTab, name: Str) -> Text {
  drawn_at(tab, "[aria-label='Keyframe {name}'] .keyframe")
}

test "a pinch on two keyframes moves neither" {
  tab = open_phone()
  tab.finger_down(ring, 1800.0, 1420.0)
  tab.finger_down(ring, 1560.0, 660.0, finger: 2)
  tab.finger_move(ring, 1750.0, 1250.0)
  tab.finger_move(ring, 1610.0, 830.0, finger: 2)
  tab.finger_up()
  tab.finger_up(finger: 2)
  for _ in 0..2 {
    expect keyframe_at(tab, "B") == "1800 1420" and keyframe_at(tab, "G") == "1560 660"
    expect tab.count(css(".flag")) == 1 and tab.is_disabled("Undo")
    tab.reload()
  }
}

test "spreading two fingers from two obstacles moves neither" {
  tab = open_phone()
  tab.tap("Course")
  before = tab.texts(css(".order li"))
  tab.finger_down(ring, 1200.0, 1850.0)
  tab.finger_down(ring, 2350.0, 520.0, finger: 2)
  tab.finger_move(ring, 1050.0, 2000.0)
  tab.finger_move(ring, 2500.0, 370.0, finger: 2)
  tab.finger_up()
  tab.finger_up(finger: 2)
  expect tab.texts(css(".order li")) == before and tab.is_disabled("Undo")
}

test "a second finger sends a drag back, and one finger can then drag as usual" {
  tab = open_phone()
  tab.finger_down(ring, 1800.0, 1420.0)
  tab.finger_move(ring, 1600.0, 1420.0)
  expect keyframe_at(tab, "B") != "1800 1420"
  tab.finger_down(ring, 2800.0, 900.0, finger: 2)
  expect keyframe_at(tab, "B") == "1800 1420"
  tab.finger_move(ring, 1400.0, 1300.0)
  tab.finger_up()
  tab.finger_up(finger: 2)
  expect keyframe_at(tab, "B") == "1800 1420" and tab.count(css(".keyframe")) == 9
  expect tab.is_disabled("Undo")

  tab.finger_down(ring, 1800.0, 1420.0)
  tab.finger_move(ring, 1600.0, 1420.0)
  tab.finger_up()
  expect is_near(saved(tab).route.keyframes[1].point, 1600, 1420)
}

test "a pinch on the grass zooms" {
  tab = open_phone()
  tab.finger_down(ring, 2600.0, 900.0)
  tab.finger_down(ring, 2900.0, 900.0, finger: 2)
  tab.finger_move(ring, 2200.0, 900.0)
  tab.finger_up()
  tab.finger_up(finger: 2)
  wait(1s)
  expect tab.bounding_box(ring).width > 600.0 and tab.is_disabled("Undo")
}
