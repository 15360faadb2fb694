import test_tabs { BrowserTab, css, open_tab }
import ./helpers { click_grass, open_plan, open_straight, pull, ring, saved }
import ./rules/fixtures { row_plan, stand }

with test_tabs

test "the page opens on a sample that has both kinds of crossing" {
  tab = open_tab("/")
  expect tab.count(css(".ring .jump")) == 11 and tab.count(css(".ring .tunnel")) == 2
  expect tab.texts(css(".ring .crossing")) == ["in front", "behind"]
}

test "the sample's flag goes once she leaves for the crossing sooner" {
  tab = open_tab("/")
  expect tab.count(css(".flag")) == 1
  tab.click("Timing of D")
  tab.type("When", "530")
  expect tab.is_visible(css(".all-clear")) and tab.is_visible("6 of 6")
}

test "the example in README.md runs as it's shown" {
  tab = open_tab("/")
  for step in ["Plans", "New, empty ring", "Add jump", "Add jump", "Add jump", "Handling"] {
    tab.click(step)
  }

  click_grass(tab, 1000.0, 2000.0)
  for _ in 0..2 { tab.click("Next obstacle") }
  click_grass(tab, 2000.0, 2000.0)
  tab.type("Signal", "Go on")
  expect tab.texts(css(".flag strong, .flag .consequence"))
    == ["Leg A–B needs 5.5 m/s", "Late as a result: signal B by 1.04 s"]

  pull(tab, (2000.0, 2000.0), (1500.0, 2000.0))
  tab.pointer_up()
  expect tab.is_visible(css(".all-clear")) and tab.is_visible("1 of 1")

  tab.click("Walk")
  expect tab.is_visible("Print")
    and tab.texts(css("tbody tr:last-child td")) == [
      "B",
      "Set off, 7 paces (2.8 m/s)",
      "3.0 m past and 3.0 m right of jump 2",
      "over jump 2, on your left",
      "Go on, left hand",
    ]
}

test "the keys add, delete, undo and play" {
  tab = open_straight([])
  for key in ["]", "]", "[", "k", "k"] { tab.press(key) }
  expect saved(tab).route.keyframes.map(keyframe => keyframe.progress) == [0, 100]
  for (key, left) in [("delete", 1), ("delete", 1), ("ctrl+z", 2), ("ctrl+shift+z", 1)] {
    tab.press(key)
    expect saved(tab).route.keyframes.size == left
  }

  tab.press("space")
  expect tab.is_visible("Pause")
}

test "deleting a keyframe in the middle of its drag doesn't move the next one" {
  tab = open_straight([stand(100, 900, 1400), stand(300, 1800, 1400)])
  pull(tab, (900.0, 1400.0), (900.0, 1800.0))
  tab.press("delete")
  tab.point_at(ring, 500.0, 500.0)
  tab.pointer_up()
  expect saved(tab).route.keyframes[1..] == [stand(300, 1800, 1400)]
}

test "whatever a field shows is saved at once, and one Undo takes it back" {
  set_time_limit(120s)
  (step, piece, field, text) = each(
    ("Course", "Tunnel 2", "Course name", "Saturday trial"),
    ("Course", "Tunnel 2", "Angle", "20"),
    ("Course", "Tunnel 2", "Bend", "40"),
    ("Handling", "Timing of B", "Dog's speed", "600"),
    ("Handling", "Timing of B", "Your top speed", "200"),
    ("Handling", "Timing of B", "Dog commits at", "350"),
    ("Handling", "Timing of B", "When", "250"),
    ("Handling", "Timing of B", "Signal", "Send out"),
  )
  tab = open_straight([stand(300, 1800, 1400)])
  before = saved(tab)
  tab.click(step)
  tab.click(piece)
  tab.type(field, text)

  // The field still has the focus, as it would if she closed the tab now.
  (shown, stored) = (tab.value(field), saved(tab))
  expect stored != before
  tab.click("Undo")
  expect saved(tab) == before
  tab.click("Redo")
  expect saved(tab) == stored
  tab.reload()
  tab.click(step)
  tab.click(piece)
  expect tab.value(field) == shown
}

fn range_of(tab: BrowserTab, slider: Str) -> Text {
  ["min", "max", "step"].map(name => tab.attribute(slider, name) else "none").join(" ")
}

test "each slider has its own range and step" {
  tab = open_plan(row_plan([]))
  expect ["Dog's speed", "Your top speed", "Dog commits at"].map(slider => range_of(tab, slider))
    == ["100 900 10", "100 900 10", "100 400 10"]
  for (speed, shown, time) in [("100", "1.0 m/s", "26.00 s"), ("900", "9.0 m/s", "2.89 s")] {
    tab.type("Dog's speed", speed)
    expect tab.texts(css(".speeds b"))[0] == shown and tab.texts(css(".figures dd"))[0] == time
  }

  for step in ["Course", "Jump 2", "Make tunnel"] { tab.click(step) }
  expect range_of(tab, "Angle") == "0 355 5" and range_of(tab, "Bend") == "-180 180 10"
}

test "a drag from any control that's disabled changes nothing" {
  tab = open_straight([stand(100, 900, 1400), stand(300, 1800, 1400)])
  before = saved(tab)
  tab.click("Timing of A")
  tab.click(each("Course", "Handling"))
  for box in tab.bounding_boxes(css(":disabled")) {
    tab.point_at(css(".app"), box.x + box.width / 2.0, box.y + box.height / 2.0)
    tab.pointer_down()
    tab.point_at(css(".app"), box.x - 60.0, box.y + 20.0)
    tab.pointer_up()
    expect saved(tab) == before
  }
}

test "the help explains the rules" {
  tab = open_tab("/")
  tab.click("Help")
  expect tab.has_text(css(".help"), "within 120° of its nose")
  expect tab.has_text(css(".help"), "That leg's flag names the signals that are late as a result")
  expect tab.has_text(css(".help"), "a new side counts only if it holds for a full second")
  expect tab.has_text(css(".help"), "a backside if the dog comes from at least 2.5 m beyond")
  expect tab.has_text(css(".help"), "a wrap if it goes next to at least 1.0 m behind")
  expect tab.has_text(css(".help"), "before the dog commits")
  tab.click("Close")
  expect tab.count(css(".help")) == 0
}

test "random use never breaks the page" {
  set_time_limit(180s)
  open_tab("/").run_random_steps(80)
}
