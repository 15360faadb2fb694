import test_tabs { css }
import ../helpers { open_plan, open_straight }
import ../rules/fixtures { row_plan, signal, stand, with_cues, wrap_plan }

with test_tabs

test "each kind of flag is listed in the order that it happens, and leads to its moment" {
  tab = open_straight([
    signal(0, 300, 1300), signal(100, 900, 1300), signal(240, 1200, 1200), signal(350, 1200, 800),
  ])
  expect tab.texts(css(".flag strong")) == [
    "Leg A–B needs 7.5 m/s",
    "Signal C comes while the dog is in a tunnel",
    "Signal D is out of the dog's view",
    "Leg C–D runs into tunnel 2",
  ]
  expect tab.texts(css(".flag .consequence")) == ["Late as a result: signal B by 0.70 s"]
  expect tab.texts(css(".figures dd")) == ["4.60 s", "23.0 m", "13.2 m", "1 of 4"]
  tab.click(css(".flag", showing: "Signal C"))
  expect tab.texts(css(".clock")) == ["2.60 s"]
}

test "a collision is listed, and marked in the ring and on the timeline" {
  tab = open_straight([stand(0, 1800, 1000)])
  expect tab.texts(css(".flag strong")) == ["Collision with the dog 2.7 m before jump 3"]
  expect tab.attribute(css(".collision"), "transform") == "translate(1800 1000)"
  expect tab.count(css(".crash")) == 1
}

test "a collision's flag selects nothing, and a leg's flag selects the keyframe that it ends at" {
  tab = open_plan(row_plan([stand(0, 1400, 700), stand(300, 1400, 1300)]))
  flags: List<Text> = ["Collision with the dog over jump 2", "Leg A–B runs into jump 2"]
  expect tab.texts(css(".flag strong")) == flags
  expect tab.texts(css(".flag small")) == [
    "Get off its line sooner, or wait until it has passed.",
    "Add a keyframe that takes you round it.",
  ]

  tab.click(css(".flag", showing: "Collision"))
  expect tab.texts(css(".clock")) == ["1.94 s"] and tab.texts(css(".editor h2")) == ["Your route"]
  tab.click(css(".flag", showing: "Leg A–B"))
  expect tab.texts(css(".clock")) == ["3.20 s"] and tab.has_text(css(".editor h2"), "Keyframe B")

  tab.click("Walk")
  way = "Set off, 8 paces (1.9 m/s) Cross in front, with the dog 1.9 m before jump 2"
  expect tab.texts(css("tbody td:nth-child(2)")) == ["Start here", "{way} {flags.join(" ")}"]
}

test "standing on an obstacle is listed, marked in the ring and printed" {
  tab = open_straight([stand(0, 500, 1110)])
  expect tab.texts(css(".flag strong")) == ["Keyframe A is on jump 1"]
  expect tab.attribute(css(".collision"), "transform") == "translate(500 1110)"
  tab.click(css(".flag"))
  expect tab.has_text(css(".editor h2"), "Keyframe A")
  tab.click("Walk")
  expect tab.texts(css(".flag-note")) == ["Keyframe A is on jump 1"]
}

test "a faster handler or a slower dog clears the flags, and the speeds are saved" {
  tab = open_straight([stand(0, 300, 1300), signal(100, 900, 1300)])
  tab.type("Your top speed", "740")
  expect tab.texts(css(".flag strong")) == ["Leg A–B needs 7.5 m/s"]
  expect tab.texts(css(".flag .consequence")) == ["Late as a result: signal B by 0.02 s"]
  tab.type("Your top speed", "750")
  expect tab.is_visible(css(".all-clear"))
  tab.click("Undo")
  expect not tab.is_visible(css(".all-clear"))
  tab.type("Dog's speed", "250")
  tab.reload()
  expect tab.is_visible(css(".all-clear"))
  expect tab.texts(css(".speeds b")) == ["2.5 m/s", "7.4 m/s", "2.0 m"]
}

test "a turn's flag leads to the moment that the dog commits, and follows that setting" {
  tab = open_plan(with_cues(wrap_plan([]), [(70, :turn_in)]))
  late: List<Text> = ["Signal B is 0.8 m too late for the wrap at jump 1"]
  expect tab.texts(css(".flag strong")) == late
    and tab.has_text(css(".flag small"), "Give it sooner")
  expect tab.texts(css(".figures dd"))[3] == "1 of 1" and tab.count(css(".lost")) == 0

  // That's after 2 m, at 5.5 m/s.
  tab.click(css(".flag"))
  expect tab.texts(css(".clock")) == ["0.37 s"] and tab.is_visible("Dog 2.0 m before jump 1")

  tab.type("Dog commits at", "100")
  expect tab.is_visible(css(".all-clear")) and tab.texts(css(".speeds b"))[2] == "1.0 m"
  tab.click("Undo")
  expect tab.texts(css(".flag strong")) == late
}
