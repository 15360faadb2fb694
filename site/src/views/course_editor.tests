import test_tabs { BrowserTab, css }
import ../helpers { click_grass, drawn_at, is_near, open_plan, open_straight, pull, saved }
import ../rules/fixtures { jumps_plan, row_plan, signal, stand }

with test_tabs

fn open_course() -> BrowserTab {
  tab = open_straight([stand(0, 700, 1300), stand(200, 1000, 1300), stand(300, 1700, 1300)])
  tab.click("Course")
  tab
}

test "a click on the grass adds the next jump, facing the dog" {
  tab = open_course()
  click_grass(tab, 2015.0, 1700.0)
  added = saved(tab).obstacles[3]
  expect is_near(added.center, 2015, 1700) and added.heading == 90
  expect tab.texts(css(".editor h2")) == ["Jump 4"]
  expect tab.texts(css(".milestone")) == ["1", "2", "3", "4"]
}

test "an obstacle is moved and turned by dragging, and stops short of the fence" {
  tab = open_course()
  pull(tab, (2000.0, 1000.0), (3590.0, 1000.0))
  tab.pointer_up()
  pull(tab, (3300.0 + 165.0, 1000.0), (3300.0, 300.0))
  tab.pointer_up()
  expect is_near(saved(tab).obstacles[2].center, 3300, 1000)
  expect saved(tab).obstacles.map(obstacle => obstacle.heading) == [0, 0, 270]
}

test "marking a tunnel's other side sends the dog in at its far end" {
  tab = open_course()
  tab.click("Tunnel 2")
  tab.click("Other side")
  tab.click("Next obstacle")
  tab.click("Next obstacle")
  expect drawn_at(tab, ".dog") == "1500 1000"
  expect (tab.attribute(css(".dog-line"), "points") else "").contains("1500,1000 1000,1000")
}

test "no run is shown while obstacles lie on each other" {
  tab = open_course()
  pull(tab, (2000.0, 1000.0), (1300.0, 1000.0))
  tab.pointer_up()
  expect tab.is_visible("The dog has no clean way to take obstacle 3")
  expect tab.count(css(".dog-line")) == 0
  tab.click("Undo")
  expect tab.count(css(".dog-line")) == 1
}

test "every tab names the obstacle that's blocked, and leads to the course, where it's marked" {
  tab = open_plan(jumps_plan([(800, 1000, 0), (1400, 1000, 0), (1400, 1000, 90)], []))
  message: List<Text> = [
    "The dog has no clean way to take obstacle 2",
    "Give it, and the one before it, more room.",
  ]
  tab.click(each("Handling", "Walk"))
  expect tab.texts(css(".no-run > *")) == message + ["Edit the course"]
  tab.click("Edit the course")
  expect tab.texts(css(".no-run > *")) == message and tab.texts(css(".blocked .cone")) == ["2"]
}

test "a jump that's made a tunnel hides the signal that's given there, until that's undone" {
  tab = open_plan(row_plan([stand(0, 2200, 1300), signal(220, 2200, 1300)]))
  expect tab.is_visible(css(".all-clear"))
  for step in ["Course", "Jump 2", "Make tunnel", "Handling"] { tab.click(step) }
  expect tab.texts(css(".figures dd"))[0] == "5.20 s"
  expect tab.texts(css(".flag strong")) == ["Signal B comes while the dog is in a tunnel"]
  tab.click("Undo")
  expect tab.is_visible(css(".all-clear"))
}

test "deleting an obstacle renumbers the rest, and says what went with it" {
  tab = open_course()
  tab.click("Tunnel 2")
  tab.click("Delete")
  expect tab.texts(css(".order .plain")) == ["Jump 1", "Jump 2"]
  expect tab.has_text(css(".toast"), "removed 1 keyframe ")
  expect saved(tab).route.keyframes[1..] == [stand(200, 1700, 1300)]
}

test "the running order can be changed, and keyframes keep to their obstacles" {
  tab = open_course()
  tab.press_in(css(".order li:last-child button:not(.plain)"), "space")
  tab.press("up")
  tab.press("space")
  expect tab.texts(css(".order .plain")) == ["Jump 1", "Jump 2", "Tunnel 3"]
  expect saved(tab).route.keyframes[1..] == [stand(200, 1700, 1300), stand(300, 1000, 1300)]
}

test "the ring can be filled to its limit, and still has a run" {
  set_time_limit(120s)
  tab = open_course()
  for i in 3..30 {
    tab.click(if i % 6 == 0 { "Add tunnel" } else { "Add jump" })
  }

  expect tab.is_disabled("Add jump") and tab.count(css(".dog-line")) == 1
  click_grass(tab, 50.0, 2150.0)
  expect tab.has_text(css(".toast"), "The ring is full") and saved(tab).obstacles.size == 30
}

test "a name that she has just typed is on the sheet that she prints" {
  tab = open_course()
  tab.type("Course name", "Saturday trial")
  tab.set_printing(true)
  expect tab.texts(css(".paper h2")) == ["Saturday trial"]
}

test "typing after an undo is a new step, and spaces round the name are left off its file" {
  tab = open_course()
  tab.type("Course name", "Friday")
  tab.click("Undo")
  tab.type("Course name", " Saturday ")
  tab.click("Plans")
  tab.click("Save to a file")
  expect tab.downloads()[0].name == "Saturday.json"
  tab.click("Undo")
  expect saved(tab).name == "Straight line" and tab.is_disabled("Undo")
}

test "a course whose name is only spaces is untitled, on the sheet and in its file" {
  tab = open_course()
  tab.type("Course name", "   ")
  for step in ["Walk", "Plans", "Save to a file"] { tab.click(step) }
  expect tab.texts(css(".paper h2")) == ["Untitled course"]
  expect tab.downloads()[0].name == "Untitled course.json"
}
