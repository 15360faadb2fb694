import test_tabs { BrowserTab, css }
import ../helpers { click_grass, drawn_at, is_near, open_straight, pull, ring, saved }
import ../rules/fixtures { stand }
import ../rules/route { Signal }

with test_tabs

fn open_route() -> BrowserTab { open_straight([stand(0, 700, 1300), stand(300, 1840, 1300)]) }
fn route(tab: BrowserTab) -> List<Keyframe> { saved(tab).route.keyframes }

test "a click on the grass adds a keyframe at the playhead, and another moves it" {
  tab = open_route()
  tab.click("Next obstacle")
  click_grass(tab, 900.0, 1500.0)
  click_grass(tab, 1200.0, 1800.0)
  expect route(tab).map(keyframe => keyframe.progress) == [0, 100, 300]
  expect is_near(route(tab)[1].point, 1200, 1800)
  expect tab.texts(css(".editor h2")) == ["Keyframe B dog over jump 1"]
}

test "the button adds a keyframe on her route, just once, and it can be deleted" {
  tab = open_route()
  tab.click("Next obstacle")
  tab.click("Keyframe at playhead")
  expect route(tab)[1] == stand(100, 940, 1300) and tab.is_disabled("Keyframe at playhead")
  tab.click("Delete B")
  expect route(tab).map(keyframe => keyframe.progress) == [0, 300]
}

test "a drag shows its flags as it goes, and is one step to undo" {
  tab = open_route()
  pull(tab, (1840.0, 1300.0), (3000.0, 1300.0))
  expect tab.count(css(".flag")) == 1
  tab.point_at(ring, 2000.0, 1600.0)
  tab.pointer_up()
  expect tab.count(css(".flag")) == 0 and is_near(route(tab)[1].point, 2000, 1600)
  tab.click("Undo")
  expect route(tab)[1] == stand(300, 1840, 1300) and tab.is_disabled("Undo")
  tab.click("Redo")
  expect is_near(route(tab)[1].point, 2000, 1600)
}

test "a drag that's interrupted changes nothing" {
  tab = open_route()
  pull(tab, (1840.0, 1300.0), (3000.0, 1300.0))
  tab.press("escape")
  tab.pointer_up()
  tab.finger_down(ring, 1840.0, 1300.0)
  tab.finger_move(ring, 3000.0, 1300.0)
  expect tab.count(css(".flag")) == 1
  tab.cancel_touch()
  expect drawn_at(tab, ".handler") == "1840 1300" and tab.is_disabled("Undo")
}

test "dragging the handler herself makes a keyframe" {
  tab = open_route()
  tab.click("Next obstacle")
  pull(tab, (940.0, 1300.0), (900.0, 1500.0))
  tab.pointer_up()
  expect route(tab)[1].progress == 100 and is_near(route(tab)[1].point, 900, 1500)
}

test "a keyframe is retimed on the timeline, by its slider or by the keys" {
  tab = open_route()
  tab.hover("Timing of B")
  tab.pointer_down()
  tab.point_at(css(".lanes"), tab.bounding_box(css(".lanes")).width * 2810.0 / 4600.0, 10.0)
  tab.pointer_up()
  expect route(tab)[1].progress == 250
  tab.type("When", "350")
  tab.press_in("Timing of B", "right")
  tab.press_in("Keyframe B", "shift+down")
  expect route(tab)[1] == stand(355, 1840, 1350)
}

test "a new signal uses the hand nearer the dog, and keeps the hand that she chooses" {
  tab = open_route()
  tab.click("Timing of B")
  tab.type("Signal", "Send out")
  expect route(tab)[1].signal == Signal { cue: :send_out, hand: :left }
  tab.type("Hand", "right hand")
  tab.type("Signal", "Slow down")
  expect route(tab)[1].signal == Signal { cue: :slow_down, hand: :right }
  tab.type("Signal", "None")
  expect route(tab)[1].signal is none
}
