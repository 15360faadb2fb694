import test_tabs { BrowserTab, css }
import ../helpers { drawn_at, open_plan, open_straight, saved }
import ../rules/run { Run }
import ../rules/fixtures { backside_plan, jump_at, signal, stand, straight_plan, with_cues }

with test_tabs

// When something on the timeline begins and ends, in tenths of a second, as measured on the screen.
fn extent(tab: BrowserTab, selector: Str) -> (F64, F64) {
  (lanes, box) = (tab.bounding_box(css(".lanes")), tab.bounding_box(css(selector)))
  (
    ((box.x - lanes.x) / lanes.width * 46.0).round(),
    ((box.x + box.width - lanes.x) / lanes.width * 46.0).round(),
  )
}

test "scrubbing moves the pair, and the side changes at each crossing" {
  tab = open_straight([
    stand(0, 1700, 1400), stand(200, 1700, 700), stand(300, 1700, 850), stand(400, 1700, 1170),
  ])
  expect tab.name_of(css(".spell:nth-child(2) .change")) == "Crossing in front"
  expect tab.name_of(css(".spell:nth-child(3) .change")) == "Crossing behind"
  expect tab.count(css(".spell.dog-left")) == 2 and tab.count(css(".spell.dog-right")) == 1

  tab.type("Playhead", "900")
  expect drawn_at(tab, ".dog") == "550 1000" and drawn_at(tab, ".handler") == "1700 1050"
  expect tab.is_visible("On your left") and tab.is_visible("Dog 4.5 m before tunnel 2")
  tab.type("Playhead", "1600")
  tab.press_in("Playhead", "right")
  expect tab.texts(css(".clock")) == ["1.70 s"] and tab.is_visible("On your right")
}

test "on a backside, the ring, the timeline, the scrubbed side and the sheet all keep one side" {
  tab = open_plan(backside_plan())
  expect tab.count(css(".crossing")) == 0 and tab.count(css(".trail.dog-right")) == 0
  expect tab.count(css(".change")) == 0 and tab.texts(css(".spell")) == ["Dog on left"]
  for time in 0..4000 by 250 {
    tab.type("Playhead", "{time}")
    expect tab.is_visible("On your left")
  }

  tab.click("Walk")
  expect tab.count(css(".cross-note")) == 0 and not tab.has_text(css("tbody"), "on your right")
}

test "the lanes show the tunnel, each leg's pace and how late she is" {
  tab = open_straight([stand(0, 300, 1300), signal(100, 900, 1300), stand(300, 1500, 1300)])
  expect tab.texts(css(".leg")) == ["7.5 m/s", "2.0 m/s"]
  expect extent(tab, ".leg.too-fast") == (0.0, 8.0)
  expect extent(tab, ".delay") == (8.0, 15.0)
  expect extent(tab, ".in-tunnel") == (18.0, 28.0)
  expect extent(tab, ".spell") == (0.0, 46.0)
  expect tab.texts(css(".key.lost")) == ["B"] and tab.texts(css(".keyframe.lost")) == ["B"]
  expect tab.attribute(css(".flagged-leg"), "points") == "300,1300 900,1300"
  expect tab.attribute(css(".trail.dog-left"), "points") == "300,1300 900,1300 1500,1300 1500,1300"
}

test "a leg at her top speed just reaches the line, and the playhead is at the time shown" {
  tab = open_straight([stand(0, 300, 1300), stand(100, 620, 1300)])
  (leg, limit) = (tab.bounding_box(css(".leg")), tab.bounding_box(css(".limit")))
  expect leg.y.is_near(limit.y + limit.height, 1.0)
  tab.type("Playhead", "2300")
  expect extent(tab, ".playhead") == (23.0, 23.0)
}

test "on the Course tab, a drag along the timeline scrubs, even if it begins on a keyframe" {
  tab = open_straight([stand(300, 1840, 1300)])
  tab.click("Course")
  (lanes, key) = (tab.bounding_box(css(".lanes")), tab.bounding_box("Timing of B"))
  tab.point_at(css(".lanes"), key.x + key.width / 2.0 - lanes.x, key.y + key.height / 2.0 - lanes.y)
  tab.pointer_down()
  tab.point_at(css(".lanes"), lanes.width / 2.0, 10.0)
  tab.pointer_up()
  expect saved(tab).route.keyframes[1].progress == 300 and tab.is_visible("Dog in tunnel 2")
}

// When each turn's window begins and ends, in tenths of a second.
fn windows(tab: BrowserTab, duration: Int) -> List<(F64, F64)> {
  lanes = tab.bounding_box(css(".lanes"))
  scale = F64(duration) / 100.0 / lanes.width
  tab.bounding_boxes(css(".turn-window")).map(
    box => (((box.x - lanes.x) * scale).round(), ((box.x + box.width - lanes.x) * scale).round())
  )
}

test "a turn's window runs from a tunnel's exit until the dog commits, and shows when it's met" {
  // A fourth jump makes jump 3 a wrap. The dog is out of the tunnel at 2.8 s, and swings wide to be
  // at the bar at 3.9 s. It runs a meter in 0.2 s.
  var plan = straight_plan([stand(0, 2600, 1300)])
  plan.add_obstacle(jump_at(1400, 400, 180))

  dog = Run(plan).dog
  expect (dog.time_of(300) + 50) / 100 == 39
  tab = open_plan(with_cues(plan, [(285, :turn_in)]))
  expect tab.name_of(css(".turn-window.missed")) == "In time for the wrap at jump 3"
  expect windows(tab, dog.duration()) == [(28.0, 35.0)]

  tab.type("Dog commits at", "100")
  expect windows(tab, dog.duration()) == [(28.0, 37.0)]
    and tab.count(css(".turn-window.missed")) == 0
}

test "a jump that's both kinds of turn has two windows, and neither hides the other" {
  tab = open_plan(backside_plan())
  (backside, wrap) = (tab.bounding_box(css(".for-backside")), tab.bounding_box(css(".for-wrap")))
  expect backside.x == wrap.x and backside.width < wrap.width
  expect backside.y + backside.height <= wrap.y
}
