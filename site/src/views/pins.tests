// Keyframes that share a spot: how they're drawn, and which of them a press takes.
import random
import test_tabs { BrowserTab, css }
import ../helpers { click_grass, ground, is_near, middle, open_plan, pull, ring, saved }
import ../rules/fixtures { row_plan, signal, stand }
import ../rules/geometry { Point }
import ../rules/route { Keyframe }

with test_tabs

// She's 0.2 s late for signal B, and then gives signal C on time.
fn open_wait(c_down: Int) -> BrowserTab {
  open_plan(row_plan([stand(0, 1000, 1300), signal(100, 1400, 1300), signal(200, 1400, c_down)]))
}

test "a late signal still shows when she gives another from the same spot" {
  tab = open_wait(each(1300, 1301))
  expect tab.texts(css(".flag strong, .flag .consequence"))
    == ["Leg A–B needs 5.0 m/s", "Late as a result: signal B by 0.20 s"]
  for step in ["Handling", "Walk"] {
    tab.click(step)
    expect tab.texts(css(".keyframe text")) == ["A", "B", "C"]
    expect tab.texts(css(".keyframe.lost text")) == ["B"]
    pins = ground(tab, ".pin")
    expect not pins[1].overlaps(pins[2])
  }
}

test "her call doesn't run into the letters at a shared spot" {
  tab = open_wait(1300)
  tab.resize(each(1280, 390), 844)
  tab.click("Timing of C")
  [call] = ground(tab, ".call") else panic("she's giving signal C")
  expect not ground(tab, ".pin").any(pin => pin.overlaps(call))
}

test "a drag from a shared spot moves the keyframe that the flag selected" {
  tab = open_wait(1300)
  tab.click(css(".flag"))
  pull(tab, (1400.0, 1300.0), (1300.0, 1300.0))
  tab.pointer_up()
  keyframes = saved(tab).route.keyframes
  expect is_near(keyframes[1].point, 1300, 1300) and keyframes[2] == signal(200, 1400, 1300)
  expect tab.count(css(".flag")) == 0 and tab.has_text(css(".editor h2"), "Keyframe B")
}

// The spots are in the open, in a corner, on jump 2's number, and behind the dog.
const spots = [(2900, 1300), (3590, 2190), (1330, 880), (400, 1500)]

// She's late for the first of these, which has a signal. Each is within 30 cm of the others.
fn gathered(spot: (Int, Int), count: Int, seed: Int) -> List<Keyframe> {
  var dice = random.new(seed)
  List.filled_by(count, i => {
    (progress, x, y) = (100 + 50 * i, spot.0 - 3 * i, spot.1 - dice.below(20))
    if i == 0 or dice.below(2) == 0 { signal(progress, x, y) } else { stand(progress, x, y) }
  })
}

fn expect_every_letter(tab: BrowserTab, count: Int, lost: [Text]) {
  expect tab.texts(css(".keyframe text")).sorted() == List.filled_by(count, letter)
  expect tab.texts(css(".keyframe.lost text")).sorted() == lost
  (marks, whole) = (ground(tab, ".pin, .cone circle, .crossing rect"), ground(tab, ".grass")[0])
  for text in ground(tab, ".keyframe text") {
    // The one is its own pin.
    expect marks.count(mark => mark.overlaps(text)) == 1
    expect 0.0 <= text.x <= whole.width - text.width and 0.0 <= text.y <= whole.height - text.height
  }
}

fn expect_red_on_top(tab: BrowserTab, point: Point) {
  top = ground(tab, ".pin, .dot").last_where(box => middle(box).distance(point) < 10)
  expect top is some(box) and ground(tab, ".lost :is(.pin, .dot)").has(box)
}

test "four letters can be read at any spot, and a lost signal shows among any number" {
  set_time_limit(120s)
  seed = each(0..12)
  (spot, count) = (spots[seed % 4], [2, 3, 4, 4, 5, 8][seed % 6])
  keyframes = [stand(0, spot.0 - 290, 1900)] + gathered(spot, count, seed)
  var plan = row_plan(keyframes)
  plan.handler_speed = 300
  tab = open_plan(plan)
  lost = tab.texts(css(".key.lost"))
  expect lost.has("B")
  for (step, width) in [("Handling", 1280), ("Handling", 390), ("Walk", 390), ("Walk", 1280)] {
    tab.resize(width, 844)
    tab.click(step)
    if count <= 4 { expect_every_letter(tab, keyframes.size, lost) }
    expect_red_on_top(tab, keyframes[1].point)
  }
}

test "four letters at a spot are set aside, and a fifth keyframe leaves them all in a pile" {
  four = [
    stand(0, 1000, 1300), signal(100, 1400, 1300), stand(150, 1400, 1300), signal(200, 1400, 1300),
    signal(300, 1400, 1300),
  ]
  tab = open_plan(row_plan(four))
  expect tab.texts(css(".flag strong"))
    == ["Leg A–B needs 5.0 m/s", "Signal E is out of the dog's view"]
  expect tab.texts(css(".aside")) == ["B", "C", "D", "E"]
  expect tab.texts(css(".aside.lost")) == ["B", "E"]

  piled = open_plan(row_plan(four + [stand(400, 1400, 1300)]))
  expect piled.count(css(".aside")) == 0
  expect_red_on_top(piled, Point { x: 1400, y: 1300 })
}

test "a drag from a spot moves the selected keyframe if that's there, and otherwise the last" {
  set_time_limit(120s)
  count = each(2, 4, 6)
  plan = row_plan([stand(0, 2600, 1900)] + gathered(spots[0], count, count))
  tab = open_plan(plan)
  for selected in [none] + List.filled_by(count + 1, i => some(i)) {
    if selected is some(index) { tab.click("Timing of {letter(index)}") }
    moved = if selected is some(index) and index > 0 { index } else { count }
    pull(tab, (2900.0, 1300.0), (2500.0, 1500.0))
    tab.pointer_up()
    for i, keyframe in saved(tab).route.keyframes {
      before = plan.route.keyframes[i].point
      expect if i == moved {
        is_near(keyframe.point, before.x - 400, before.y + 200)
      } else {
        keyframe.point == before
      }
    }

    tab.click("Undo")
  }
}

test "a click on a letter selects it, and a finger can drag it away from the others" {
  tab = open_wait(1300)
  [b, c] = ground(tab, ".aside .pin").map(middle) else panic("two letters are set aside")
  for (place, name) in [(b, "B"), (c, "C"), (b, "B")] {
    click_grass(tab, F64(place.x), F64(place.y))
    expect tab.has_text(css(".editor h2"), "Keyframe {name}")
    expect tab.texts(css(".ring .selected")) == [name]
  }

  tab.press("escape")
  tab.finger_down(ring, F64(b.x), F64(b.y))
  tab.finger_move(ring, F64(b.x), F64(b.y + 400))
  tab.finger_up()
  keyframes = saved(tab).route.keyframes
  expect is_near(keyframes[1].point, 1400, 1700) and keyframes[2] == signal(200, 1400, 1300)
  expect tab.count(css(".aside")) == 0
}

test "the selected keyframe is dragged from its own dot, and stays selected after a short drag" {
  // D's halo reaches over B's dot, though the two wouldn't cover each other.
  others = [signal(200, 1450, 1300), signal(250, 1495, 1300)]
  tab = open_plan(row_plan([stand(0, 1000, 1300), signal(100, 1400, 1300)] + others))
  tab.click("Timing of B")
  for _ in 0..2 {
    from = saved(tab).route.keyframes[1].point
    pull(tab, (F64(from.x + 14), 1300.0), (F64(from.x + 44), 1300.0))
    tab.pointer_up()
    expect is_near(saved(tab).route.keyframes[1].point, from.x + 30, 1300)
    expect saved(tab).route.keyframes[2..] == others
  }
}
