import test_tabs { css, open_tab, wait }
import ../helpers { click_grass, drawn_at, is_near, open_plan, open_straight, pull, ring, saved }
import ../rules/fixtures { signal, stand, straight_plan }

with test_tabs

test "zoomed in, a drag and a click still land under the pointer, and panning changes nothing" {
  tab = open_straight([stand(300, 1800, 1300)])
  tab.click("Zoom in")
  wait(1s)
  pull(tab, (1800.0, 1300.0), (2100.0, 1400.0))
  tab.pointer_up()
  expect is_near(saved(tab).route.keyframes[1].point, 2100, 1400)
  click_grass(tab, 1600.0, 800.0)
  expect is_near(saved(tab).route.keyframes[1].point, 1600, 800)

  (before, left) = (saved(tab), tab.bounding_box(ring).x)
  pull(tab, (2200.0, 700.0), (1900.0, 700.0))
  tab.pointer_up()
  expect tab.bounding_box(ring).x < left and saved(tab) == before
}

test "every tab fits a phone" {
  tab = open_tab("/")
  tab.resize(360, 740)
  for name in ["Course", "Handling", "Walk"] {
    tab.click(name)
    if name == "Handling" { tab.click("Timing of G") }
    expect not tab.overflows_horizontally(css("html"))
  }
}

test "a number stands on the marked side, and moves when the other side is marked" {
  tab = open_straight([])
  tab.click("Course")
  cone = "[aria-label='Obstacle 3'] .cone"
  expect drawn_at(tab, cone) == "1930 880"
  tab.click("Jump 3")
  tab.click("Other side")
  expect drawn_at(tab, cone) == "2070 1120"
}

test "as she runs across the page, her left hand points up it" {
  tab = open_straight([signal(0, 700, 1500), stand(400, 1700, 1500)])
  expect tab.bounding_box(css(".arm")).y < tab.bounding_box(css(".shirt")).y
}

test "obstacles are drawn on the ground that they're judged by" {
  var plan = straight_plan([])
  plan.change_obstacle(0, jump => jump.heading = 30)
  tab = open_plan(plan)
  tab.click("Course")
  expect tab.attribute(css("[aria-label='Obstacle 1'] .jump"), "transform")
    == "translate(500 1000) rotate(30)"
  expect tab.attribute(css("[aria-label='Obstacle 1'] .wings"), "d") == "M0 -120V-70M0 70V120"
  expect tab.attribute(css(".tube"), "points") == "1000,1000 1500,1000"
  expect tab.attribute(css(".ring .tunnel"), "stroke-width") == "70"
}

test "the dog's view is drawn to 120°, with a line to her just while it sees her" {
  tab = open_straight([stand(0, 1885, 1200)])
  view = tab.attribute(css(".runners > path"), "d") else panic("the view isn't drawn")
  (x, some(rest)) = view["M0 0L".size..].cut(' ') else panic("it has no edge")
  (some(ahead), some(aside)) =
    (x.to_float(), rest.cut('A').0.to_float()) else panic("it has no edge")
  expect aside.atan2(ahead).to_degrees().is_near(-120.0, 0.01)

  // She's at the edge of its view as it clears jump 3, after 3800 ms.
  for (time, lines) in [("1798", 1), ("2000", 0), ("3800", 1), ("3802", 0)] {
    tab.type("Playhead", time)
    expect tab.count(css(".sight-line")) == lines
  }
}
