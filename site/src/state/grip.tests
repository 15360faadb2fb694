import test_tabs { BrowserTab, css, open_blank_tab, wait }
import ../helpers { drawn_at, is_near, open_plan, pull, ring, saved }
import ../samples

with test_tabs

fn open_phone() -> BrowserTab {
  tab = open_blank_tab()
  tab.add_touch_screen()
  tab.resize(390, 844)
  tab.visit("/")
  tab
}

fn keyframe_at(tab: BrowserTab, name: Str) -> Text {
  drawn_at(tab, "[aria-label='Keyframe {name}'] .keyframe")
}

test "a pinch on two keyframes moves neither" {
  tab = open_phone()
  tab.finger_down(ring, 1800.0, 1420.0)
  tab.finger_down(ring, 1560.0, 660.0, finger: 2)
  tab.finger_move(ring, 1750.0, 1250.0)
  tab.finger_move(ring, 1610.0, 830.0, finger: 2)
  tab.finger_up()
  tab.finger_up(finger: 2)
  for _ in 0..2 {
    expect keyframe_at(tab, "B") == "1800 1420" and keyframe_at(tab, "G") == "1560 660"
    expect tab.count(css(".flag")) == 1 and tab.is_disabled("Undo")
    tab.reload()
  }
}

test "spreading two fingers from two obstacles moves neither" {
  tab = open_phone()
  tab.tap("Course")
  before = tab.texts(css(".order li"))
  tab.finger_down(ring, 1200.0, 1850.0)
  tab.finger_down(ring, 2350.0, 520.0, finger: 2)
  tab.finger_move(ring, 1050.0, 2000.0)
  tab.finger_move(ring, 2500.0, 370.0, finger: 2)
  tab.finger_up()
  tab.finger_up(finger: 2)
  expect tab.texts(css(".order li")) == before and tab.is_disabled("Undo")
}

test "a second finger sends a drag back, and one finger can then drag as usual" {
  tab = open_phone()
  tab.finger_down(ring, 1800.0, 1420.0)
  tab.finger_move(ring, 1600.0, 1420.0)
  expect keyframe_at(tab, "B") != "1800 1420"
  tab.finger_down(ring, 2800.0, 900.0, finger: 2)
  expect keyframe_at(tab, "B") == "1800 1420"
  tab.finger_move(ring, 1400.0, 1300.0)
  tab.finger_up()
  tab.finger_up(finger: 2)
  expect keyframe_at(tab, "B") == "1800 1420" and tab.count(css(".keyframe")) == 9
  expect tab.is_disabled("Undo")

  tab.finger_down(ring, 1800.0, 1420.0)
  tab.finger_move(ring, 1600.0, 1420.0)
  tab.finger_up()
  expect is_near(saved(tab).route.keyframes[1].point, 1600, 1420)
}

test "a pinch on the grass zooms" {
  tab = open_phone()
  tab.finger_down(ring, 2600.0, 900.0)
  tab.finger_down(ring, 2900.0, 900.0, finger: 2)
  tab.finger_move(ring, 2200.0, 900.0)
  tab.finger_up()
  tab.finger_up(finger: 2)
  wait(1s)
  expect tab.bounding_box(ring).width > 600.0 and tab.is_disabled("Undo")
}

const app = css(".app")

// Everything that a finger can drag, and the grass.
const handling_targets: List<Text> = [
  "[aria-label='Keyframe B']",
  ".handler",
  "[aria-label='Timing of G']",
  ".scrubber",
  ".grass",
  "[aria-label='Your top speed']",
]

const course_targets: List<Text> = ["[aria-label='Obstacle 12'] .jump", ".dial", ".grass"]

fn pixel_on(tab: BrowserTab, selector: Str) -> (F64, F64) {
  box = tab.bounding_box(css(selector))
  (box.x + box.width / (if selector == ".grass" { 1.4 } else { 2.0 }), box.y + box.height / 2.0)
}

// The lines and settings that the page shows, whether or not they've been saved.
fn plan_shown(tab: BrowserTab) -> List<Text?> {
  [
    tab.attribute(css(".dog-line"), "points"),
    tab.attribute(css(".route"), "points"),
    tab.texts(css(".leg, .slider b")).join(" "),
  ]
}

test "wherever two fingers land, and whichever lifts first, the plan stays as it was" {
  set_time_limit(180s)
  (step, first) = each(
    ("Handling", 0),
    ("Handling", 1),
    ("Handling", 2),
    ("Handling", 3),
    ("Handling", 4),
    ("Handling", 5),
    ("Course", 0),
    ("Course", 1),
    ("Course", 2),
  )
  targets = if step == "Course" { course_targets } else { handling_targets }
  tab = open_phone()
  for i, second in targets {
    tab.reload()
    tab.tap(step)
    if step == "Course" { tab.tap("Obstacle 2") } else { tab.type("Playhead", "15000") }
    (before, a, b) = (plan_shown(tab), pixel_on(tab, targets[first]), pixel_on(tab, second))
    (lifted, left) = if (first + i) % 2 == 0 { (1, 2) } else { (2, 1) }

    tab.finger_down(app, a.0, a.1)
    if (first + i) % 3 > 0 { tab.finger_move(app, a.0 + 25.0, a.1) }
    tab.finger_down(app, b.0, b.1, finger: 2)
    expect plan_shown(tab) == before
    tab.finger_move(app, a.0 + 40.0, a.1)
    tab.finger_move(app, b.0 - 30.0, b.1, finger: 2)
    tab.finger_up(finger: lifted)

    // The finger that's left moves on, and the other comes back to tap.
    tab.finger_move(app, 120.0, if left == 1 { a.1 } else { b.1 }, finger: left)
    tab.finger_down(app, 300.0, 200.0, finger: lifted)
    tab.finger_up(finger: lifted)
    tab.finger_up(finger: left)
    expect plan_shown(tab) == before and tab.is_disabled("Undo")
  }
}

test "a drag never passes to another piece, however that gets selected" {
  (step, from, other, (x, y)) = each(
    ("Handling", (1800.0, 1420.0), "Keyframe G", (1560.0, 660.0)),
    ("Course", (1200.0, 1850.0), "Obstacle 12", (2350.0, 520.0)),
  )
  tab = open_plan(samples.club_night)
  tab.click(step)
  pull(tab, from, (1500.0, 1500.0))
  if each(true, false) {
    tab.press_in(other, "enter")
  } else {
    tab.finger_down(ring, x, y)
    tab.finger_up()
  }

  tab.point_at(ring, 1400.0, 1500.0)
  tab.pointer_up()
  expect saved(tab).route.keyframes[6] == samples.club_night.route.keyframes[6]
  expect saved(tab).obstacles[11] == samples.club_night.obstacles[11]
}

test "two fingers that only tap add nothing, and the keys work once they've lifted" {
  tab = open_phone()
  tab.tap(each("Course", "Handling"))
  tab.finger_down(ring, 2600.0, 900.0)
  tab.finger_down(ring, 2900.0, 900.0, finger: 2)
  last = each(1, 2)
  tab.finger_up(finger: 3 - last)
  tab.finger_up(finger: last)
  expect tab.is_disabled("Undo")
  tab.focus(css("#ring > .piece[role=button]:nth-child(1 of [role=button])"))
  tab.press("left")
  expect tab.is_enabled("Undo")
}

test "a second finger on the ring stops a drag in the running order" {
  tab = open_phone()
  tab.resize(390, 1400)
  tab.tap("Course")
  (x, y) = pixel_on(tab, ".order li:first-child button:not(.plain)")
  has_second = each(false, true)
  tab.finger_down(app, x, y)
  tab.finger_move(app, x, y + 80.0)
  if has_second {
    tab.finger_down(ring, 2600.0, 900.0, finger: 2)
    tab.finger_up(finger: 2)
  }

  tab.finger_up()
  wait(1s)
  expect tab.is_disabled("Undo") == has_second
}

test "a slider that two fingers have stopped shows the speed that the plan has" {
  tab = open_phone()
  (x, y) = pixel_on(tab, "[aria-label='Your top speed']")
  tab.finger_down(app, x, y)
  tab.finger_move(app, x + 30.0, y)
  expect tab.value("Your top speed") != "350"
  tab.finger_down(ring, 2600.0, 900.0, finger: 2)
  tab.finger_up(finger: 2)
  tab.finger_move(app, x + 60.0, y)
  tab.finger_up()
  expect tab.value("Your top speed") == "350" and tab.is_disabled("Undo")
}
