import test_tabs { BrowserTab, css }
import ../helpers { open_plan, saved }
import ../rules/fixtures { jumps_plan, pocket_plan, signal, wrap_plan }
import ../samples

with test_tabs

fn select(tab: BrowserTab, name: Str) {
  tab.click("Course")
  tab.click(name)
}

fn choose(tab: BrowserTab, kind: Str, label: Str) {
  tab.click(css(".for-{kind} button", showing: label))
}

fn figures(tab: BrowserTab) -> List<Text> {
  tab.click("Handling")
  tab.texts(css(".figures dd"))[..2]
}

test "each wing shows the time that the run then takes, and a choice can be undone" {
  plan = wrap_plan([signal(150, 2300, 1000)])
  tab = open_plan(plan)
  select(tab, "Jump 1")
  expect tab.texts(css(".wing-chooser legend")) == ["Wrap"]
  expect tab.texts(css(".for-wrap button span")) == ["Dog's choice", "Left wing", "Right wing"]
  expect tab.texts(css(".for-wrap [aria-pressed=true] span")) == ["Dog's choice"]
  times: List<Text> = ["3.18 s", "3.18 s", "3.62 s"]
  expect tab.texts(css(".for-wrap small")) == times

  choose(tab, "wrap", "Right wing")
  expect tab.texts(css(".for-wrap [aria-pressed=true] span")) == ["Right wing"]
  expect tab.texts(css(".for-wrap small")) == times
  expect figures(tab) == ["3.62 s", "19.9 m"] and saved(tab).route == plan.route
  tab.click("Undo")
  expect figures(tab) == ["3.18 s", "17.5 m"]
}

test "the dog's choice isn't always the quickest" {
  tab = open_plan(samples.all[2])
  expect tab.count(css(".flag")) == 3
  select(tab, "Jump 4")
  expect tab.texts(css(".for-backside button"))
    == ["Dog's choice 18.71 s", "Left wing 18.71 s", "Right wing 18.56 s"]
}

test "a jump that's both kinds of turn has a choice for each, and its times allow for the other" {
  tab = open_plan(jumps_plan([(1800, 450, 0), (2400, 500, 180), (2500, 1100, 90)], []))
  select(tab, "Jump 2")
  expect tab.texts(css(".wing-chooser legend")) == ["Backside", "Wrap"]
  choose(tab, "backside", "Left wing")
  offered = tab.texts(css(".for-wrap small"))[2]
  choose(tab, "wrap", "Right wing")
  jump = saved(tab).obstacles[1]
  expect jump.backside_wing == :left and jump.wrap_wing == :right and figures(tab)[0] == offered
}

test "a blocked wing says so, shows no run, and can be chosen again" {
  tab = open_plan(pocket_plan())
  select(tab, "Jump 1")
  times = tab.texts(css(".for-wrap small"))
  expect times.map(time => time == "Blocked") == [false, false, true]

  choose(tab, "wrap", "Right wing")
  expect tab.is_visible("The dog has no clean way to take obstacle 1")
  expect tab.is_visible("Select it and choose another wing, or give it more room.")
  expect tab.count(css(".dog-line")) == 0 and tab.texts(css(".for-wrap small")) == times
  choose(tab, "wrap", "Left wing")
  expect tab.count(css(".dog-line")) == 1
}

test "a choice waits, unseen, while its jump isn't a turn" {
  set_time_limit(120s)
  tab = open_plan(wrap_plan([]))
  select(tab, "Jump 1")
  choose(tab, "wrap", "Right wing")
  wrapping = tab.attribute(css(".dog-line"), "points")

  // Jump 2 goes from (12, 6) to (26, 10), half a meter at a time.
  for key in List.filled(8, "shift+down") + List.filled(28, "shift+right") {
    tab.press_in("Obstacle 2", key)
  }

  tab.click("Other side")
  tab.click("Jump 1")
  expect tab.count(css(".wing-chooser")) == 0 and figures(tab)[1] == "16.0 m"

  // She's standing on the straight line, and that's all that is wrong.
  expect tab.texts(css(".flag strong")) == ["Collision with the dog 3.7 m before jump 2"]

  tab.click("Course")
  for key in List.filled(8, "shift+up") + List.filled(28, "shift+left") {
    tab.press_in("Obstacle 2", key)
  }

  tab.click("Other side")
  tab.reload()
  expect tab.attribute(css(".dog-line"), "points") == wrapping and figures(tab)[1] == "19.9 m"
}
