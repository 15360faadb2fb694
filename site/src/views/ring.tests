import test_tabs { css, open_tab, wait }
import ../helpers { click_grass, drawn_at, is_near, open_straight, pull, ring, saved }
import ../rules/fixtures { signal, stand }

with test_tabs

test "zoomed in, a drag and a click still land under the pointer, and panning changes nothing" {
  tab = open_straight([stand(300, 1800, 1300)])
  tab.click("Zoom in")
  wait(1s)
  pull(tab, (1800.0, 1300.0), (2100.0, 1400.0))
  tab.pointer_up()
  expect is_near(saved(tab).route.keyframes[1].point, 2100, 1400)
  click_grass(tab, 1600.0, 800.0)
  expect is_near(saved(tab).route.keyframes[1].point, 1600, 800)

  (before, left) = (saved(tab), tab.bounding_box(ring).x)
  pull(tab, (2200.0, 700.0), (1900.0, 700.0))
  tab.pointer_up()
  expect tab.bounding_box(ring).x < left and saved(tab) == before
}

test "every tab fits a phone" {
  tab = open_tab("/")
  tab.resize(360, 740)
  for name in ["Course", "Handling", "Walk"] {
    tab.click(name)
    if name == "Handling" { tab.click("Timing of G") }
    expect not tab.overflows_horizontally(css("html"))
  }
}

test "a number stands on the marked side, and moves when the other side is marked" {
  tab = open_straight([])
  tab.click("Course")
  cone = "[aria-label='Obstacle 3'] .cone"
  expect drawn_at(tab, cone) == "1930 880"
  tab.click("Jump 3")
  tab.click("Other side")
  expect drawn_at(tab, cone) == "2070 1120"
}

test "as she runs across the page, her left hand points up it" {
  tab = open_straight([signal(0, 700, 1500), stand(400, 1700, 1500)])
  expect tab.bounding_box(css(".arm")).y < tab.bounding_box(css(".shirt")).y
}
