// The flags while she's behind, as the page and the sheet both show them.
import test_tabs { BrowserTab, css, open_tab }
import ../helpers { open_plan }
import ../rules/fixtures { behind_plan, signal, stand, with_cues, wrap_plan }

with test_tabs

// Each flag, followed by its line if it has one. The sheet has to say the same as the page, and
// each has to give the count of the flags that it shows.
fn flags_shown(tab: BrowserTab) -> List<Text> {
  (lines, count) = (tab.texts(css(".flag strong, .flag .consequence")), tab.count(css(".flag")))
  expect tab.texts(css(".flags .badge")).join("") == (if count == 0 { "" } else { "{count}" })

  tab.click("Walk")
  expect tab.texts(css(".flag-note, .paper .consequence")) == lines
  expect tab.count(css(".flag-note")) == count
  expect tab.texts(css(".paper header p"))[0].ends_with(" · {count.with_noun("flag")}")
  tab.click("Handling")
  lines
}

fn good_signals(tab: BrowserTab) -> Text { tab.texts(css(".figures dd"))[3] }

// The letters of the sheet's rows that have such an element.
fn rows_with(tab: BrowserTab, selector: Str) -> List<Text> {
  tab.texts(css("tbody tr:has({selector}) td:first-child"))
}

const first_flag: List<Text> = [
  "Leg A–B needs 5.0 m/s",
  "Late as a result: signal B by 0.20 s, signal C by 0.10 s",
]

test "Club night has one flag for its one mistake, and its late signals still don't count" {
  tab = open_tab("/")
  expect flags_shown(tab)
    == ["Leg D–E needs 4.6 m/s", "Late as a result: signal E by 0.34 s, signal F by 0.24 s"]
  expect good_signals(tab) == "4 of 6"
  expect tab.texts(css(".keyframe.lost")) == ["E", "F"]
    and tab.texts(css(".key.lost")) == ["E", "F"]
  tab.click("Walk")
  expect rows_with(tab, ".flag-note") == ["E"] and rows_with(tab, ".consequence") == ["E"]
}

test "in Club night, the fourth press of the left arrow on D clears the flag" {
  tab = open_tab("/")
  tab.click("Timing of D")
  for _ in 0..3 { tab.press("left") }
  expect flags_shown(tab) == ["Leg D–E needs 3.6 m/s", "Late as a result: signal E by 0.04 s"]
  expect good_signals(tab) == "5 of 6"
  tab.press_in("Timing of D", "left")
  expect flags_shown(tab).is_empty() and good_signals(tab) == "6 of 6"
}

test "the flag keeps its remedy, and a click on it selects the leg's end" {
  tab = open_plan(behind_plan([]))
  expect flags_shown(tab) == first_flag and good_signals(tab) == "1 of 3"
  expect tab.has_text(css(".flag small"), "That's beyond your top speed.")
  tab.click(css(".flag"))
  expect tab.has_text(css(".editor h2"), "Keyframe B") and tab.texts(css(".clock")) == ["0.80 s"]
}

test "a late keyframe with no signal isn't named, and with no late signal there's no line" {
  tab = open_plan(behind_plan([]))
  tab.click("Timing of B")
  tab.type("Signal", "None")
  expect flags_shown(tab) == ["Leg A–B needs 5.0 m/s", "Late as a result: signal C by 0.10 s"]
  tab.click("Timing of C")
  tab.type("Signal", "None")
  expect flags_shown(tab) == ["Leg A–B needs 5.0 m/s"]
}

test "once she has caught up, another leg that's too fast has its own flag and line" {
  tab = open_plan(behind_plan([signal(400, 2700, 1300)]))
  expect flags_shown(tab)
    == first_flag + ["Leg D–E needs 5.0 m/s", "Late as a result: signal E by 0.30 s"]
}

test "once she has caught up, a signal that the dog can't see has its own flag" {
  tab = open_plan(behind_plan([signal(400, 2100, 1300)]))
  expect flags_shown(tab) == first_flag + ["Signal E is out of the dog's view"]
}

test "the line follows her top speed" {
  tab = open_plan(behind_plan([]))
  tab.type("Your top speed", "450")
  expect flags_shown(tab) == ["Leg A–B needs 5.0 m/s", "Late as a result: signal B by 0.09 s"]
  expect good_signals(tab) == "2 of 3"
  tab.type("Your top speed", "550")
  expect flags_shown(tab).is_empty()
}

test "a plan comes back from a file with the same flag and line" {
  tab = open_plan(behind_plan([]))
  for step in ["Plans", "Save to a file", "Plans", "Sample: Horseshoe", "Replace"] {
    tab.click(step)
  }

  expect flags_shown(tab).is_empty()
  file = tab.downloads()[0]
  tab.add_file(file.name, "application/json", file.body)
  tab.type(css("#plan-file"), file.name)
  expect flags_shown(tab) == first_flag
}

test "a leg that's too fast while she's behind is still flagged, but no signal is named twice" {
  tab = open_plan(behind_plan([signal(300, 2440, 1300)]))
  expect flags_shown(tab) == [
    "Leg A–B needs 5.0 m/s",
    "Late as a result: signal B by 0.20 s, signal C by 0.10 s, signal D by 0.40 s",
    "Leg C–D needs 5.0 m/s",
  ]
  tab.click("Walk")
  expect rows_with(tab, ".flag-note") == ["B", "D"] and rows_with(tab, ".consequence") == ["B"]
}

test "collisions are still flagged while she's behind" {
  // She runs 10 m down the dog's line to meet it, and is within 70 cm of it after 1.59 s.
  tab = open_plan(behind_plan([
    stand(0, 1900, 1000), signal(100, 900, 1000), stand(200, 900, 1000), stand(300, 900, 1000),
  ]))
  expect flags_shown(tab) == [
    "Leg A–B needs 12.5 m/s",
    "Late as a result: signal B by 1.70 s",
    "Leg A–B runs into jump 2",
    "Collision with the dog 2.1 m before jump 2",
  ]
}

test "a turn is still flagged if its signal is late" {
  var plan = with_cues(wrap_plan([]), [(45, :turn_in)])
  plan.put_keyframe(stand(0, 2300, 1350))
  expect flags_shown(open_plan(plan)) == [
    "Leg A–B needs 10.7 m/s",
    "Late as a result: signal B by 0.68 s",
    "The wrap at jump 1 has no signal that counts",
  ]
}
