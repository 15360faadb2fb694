import test_tabs { css, wait }
import ../helpers { drawn_at, open_plan, open_straight }
import ../rules/fixtures { row_plan, signal, stand }

with test_tabs

test "stepping through the obstacles shows the pair at each one" {
  tab = open_straight([stand(0, 700, 1300), stand(400, 1160, 1300)])
  readout = css(".readout li")
  expect tab.texts(readout) == ["Dog at the start", "On your left", "Sees you"]

  tab.click("Next obstacle")
  expect tab.texts(readout) == ["Dog over jump 1", "On your left", "Sees you"]
  expect drawn_at(tab, ".dog") == "500 1000" and drawn_at(tab, ".handler") == "780 1300"

  tab.click("Next obstacle")
  expect tab.texts(readout) == ["Dog in tunnel 2", "On your left", "Can't see you"]
  tab.click("Next obstacle")
  expect tab.texts(readout) == ["Dog over jump 3", "On your left", "Can't see you"]
  tab.click("Previous obstacle")
  expect tab.texts(css(".clock")) == ["1.80 s"]
}

test "if she stays straight ahead of the dog, it sees her and there's no side anywhere" {
  tab = open_plan(row_plan([stand(0, 3300, 1000)]))
  for time in ["0", "5200"] {
    tab.type("Playhead", time)
    expect tab.texts(css(".readout .tag")) == ["No side yet", "Sees you"]
  }

  expect tab.count(css(".spell")) == 0 and tab.is_visible(css(".all-clear"))
  tab.click("Walk")
  expect tab.texts(css("tbody tr:has(td div)")) == ["A Start here 7.0 m past jump 4 at the start"]
}

test "a late handler is drawn where she can be, behind a ghost of where she should be" {
  tab = open_straight([stand(0, 300, 1300), signal(100, 900, 1300)])
  tab.click("Next obstacle")
  expect drawn_at(tab, ".handler") == "620 1300" and drawn_at(tab, ".ghost-handler") == "900 1300"
  expect tab.count(css(".call")) == 0
  tab.click("Next obstacle")
  expect tab.texts(css(".call.unheard")) == ["Go on"] and tab.count(css(".ghost-handler")) == 0
}

test "the run plays in real time, stops at the finish, and starts over" {
  tab = open_straight([])
  tab.click("Play")
  wait(2300ms)
  expect tab.is_visible("Dog in tunnel 2") and tab.is_visible("Pause")
  wait(2500ms)
  expect tab.texts(css(".clock")) == ["4.60 s"]

  tab.click("Slow motion")
  tab.click("Play")
  wait(7s)
  expect tab.is_visible("Dog in tunnel 2")
}
