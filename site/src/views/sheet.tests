import test_tabs { css }
import ../helpers { open_plan, open_straight }
import ../rules/fixtures { row_plan, send_out_plan, signal, stand, with_cues }
import ../rules/plan { Plan }
import ../rules/route { letter }
import ../samples

with test_tabs

test "the sheet gives directions from each keyframe to the next" {
  tab = open_straight([
    signal(0, 1400, 1300), stand(100, 1700, 1300), signal(240, 1700, 700), stand(400, 1700, 700),
  ])
  tab.click("Walk")
  expect tab.texts(css(".paper header p"))
    == ["Dog 5.0 m/s · You, at most 4.0 m/s · 4.60 s · 1 flag"]
  expect tab.texts(css(".paper .keyframe.lost")) == ["C"]
  expect tab.texts(css("tbody tr:has(td div)")) == [
    "A Start here 1.0 m before and 3.0 m right of tunnel 2's exit at the start, on your left Go on, left hand",
    "B Set off, 4 paces (3.8 m/s) 2.0 m past and 3.0 m right of tunnel 2's exit over jump 1, on your left",
    "C Turn left, 8 paces (3.4 m/s) Cross in front, with the dog 0.4 m before tunnel 2 Signal C comes while the dog is in a tunnel 2.0 m past and 3.0 m left of tunnel 2's exit in tunnel 2, on your left Go on, left hand",
    "D Stay where you are 2.0 m past and 3.0 m left of tunnel 2's exit at the finish, on your right",
  ]
}

test "a change of hands on the spot is a crossing in the ring and on the timeline" {
  tab = open_plan(samples.all[2])
  kinds: List<Text> = ["behind", "in front", "behind", "behind"]
  expect tab.texts(css(".crossing")) == kinds and tab.count(css(".change")) == 4
  tab.click("Walk")
  expect tab.texts(css(".cross-note")).map(note => "{note.cut(',').0}")
    == kinds.map(kind => "Stay put and change hands (crossing {kind})")
}

test "the sheet lists the turns in order, if there are any" {
  tab = open_plan(with_cues(send_out_plan(2500), [(120, :send_out)]))
  tab.set_printing(true)
  expect tab.texts(css(".turns li")) == [
    "Jump 2: backside by the right wing, on signal B",
    "Jump 2: wrap by the left wing, with no signal in time",
  ]
  expect tab.texts(css(".flag-note")) == ["The wrap at jump 2 has no signal that counts"]
  tab.set_printing(false)

  straight = open_straight([])
  straight.click("Walk")
  expect straight.count(css(".paper")) == 1 and straight.count(css(".turns")) == 0
}

test "no obstacle's name is broken across lines, at any width" {
  tab = open_plan(samples.all[2])
  tab.click("Walk")
  expect tab.texts(css(".obstacle-name")) == [
    "Jump 4:", "Jump 7:", "Jump 10:", "jump 4", "tunnel 5", "jump 6", "jump 7", "jump 4", "jump 7",
    "jump 10", "jump 2",
  ]

  for width in [320, 360, 400, 700, 760, 820, 1280] {
    tab.resize(width, 800)
    expect tab.bounding_boxes(css(".obstacle-name")).all(box => box.height < 22.0)
  }
}

test "a collision after her last keyframe is still on the sheet" {
  tab = open_straight([stand(0, 1800, 1000)])
  tab.click("Walk")
  expect tab.texts(css(".flag-note")) == ["Collision with the dog 2.7 m before jump 3"]
}

test "the help isn't printed over the map" {
  tab = open_straight([])
  tab.click("Help")
  expect tab.is_visible(css(".help"))
  tab.set_printing(true)
  expect tab.is_visible(css(".paper .ring")) and not tab.is_visible(css(".help"))
}

test "whatever is open, the sheet is all that's printed" {
  set_time_limit(120s)
  tab = open_straight([stand(100, 900, 1300)])
  tab.click("Walk")
  tab.set_printing(true)
  sheet = tab.texts(css("body"))
  tab.set_printing(false)

  steps: List<Text> = each(
    ["Help"],
    ["Plans"],
    ["Plans", "Sample: Horseshoe"],
    ["Course", "Jump 1", "Delete", "Undo"],
  )
  for step in steps { tab.click(step) }
  tab.set_printing(true)
  expect tab.texts(css("body")) == sheet
}

// She edges along the row, and only her last leg is too fast.
fn long_route(count: Int) -> Plan {
  step = 450 / count
  row_plan(
    List.filled_by(
      count,
      i => stand(i * step, if i + 1 < count { 300 + 2 * i * step } else { 3000 }, 1300),
    )
  )
}

test "from any tab, in any window, Print gives every row and flag of a route and no controls" {
  set_time_limit(120s)
  (count, (width, height), flag) = each(
    (2, (1280, 800), "Leg A–B needs 11.8 m/s"),
    (80, (1280, 800), "Leg CA–CB needs 320.0 m/s"),
    (84, (390, 844), "Leg CE–CF needs 470.0 m/s"),
    (90, (1280, 800), "Leg CK–CL needs 455.0 m/s"),
    (150, (1280, 300), "Leg ES–ET needs 755.0 m/s"),
    (450, (800, 1400), "Leg QG–QH needs 2255.0 m/s"),
  )
  tab = open_plan(long_route(count))
  tab.resize(width, height)
  expect tab.texts(css(".flag strong")) == [flag]
  for step in ["Handling", "Course", "Walk"] {
    tab.click(step)
    tab.set_printing(true)
    expect tab.texts(css("tbody td:first-child")) == List.filled_by(count, letter)
    expect tab.count(css("tbody tr:has(td div)")) == count
    expect tab.texts(css(".flag-note")) == [flag]
    expect tab.count(css("tbody tr:last-child .flag-note")) == 1
    expect not tab.is_visible("Print") and not tab.is_visible("Undo")
    tab.set_printing(false)
    expect tab.is_visible("Print") and tab.is_visible("Undo")
  }
}
