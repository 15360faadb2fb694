import random
import test_tabs { BoundingBox, BrowserTab, css }
import ../helpers { ground, middle, open_plan }
import ../rules/fixtures { signal, stand }
import ../samples

test "in Club night, the crossing in front is labeled halfway along leg D–E" with test_tabs {
  tab = open_plan(samples.club_night)
  tab.resize(each(1280, 390), 844)
  tab.click(each("Handling", "Walk"))
  expect tab.texts(css(".crossing")) == ["in front", "behind"]
  label = ground(tab, ".crossing rect")[0]
  expect middle(label).distance(Point { x: 2090, y: 1060 }) <= 100
  expect not label.overlaps(ground(tab, ".cone circle")[6])
}

test "on Wraps to solve, no crossing's label touches a number, on any screen" with test_tabs {
  tab = open_plan(samples.all[2])
  tab.resize(each(1280, 360), 800)
  tab.click(each("Handling", "Walk"))
  labels = tab.bounding_boxes(css(".crossing rect"))
  expect labels.size == 4
  for number in tab.bounding_boxes(css(".cone circle")) {
    expect labels.all(
      label => label.x > number.x + number.width
        or number.x > label.x + label.width
        or label.y > number.y + number.height
        or number.y > label.y + label.height
    )
  }
}

test "labels keep off the numbers, even a column of them with no gap" (others: [Point; 15]) {
  // She stands at x = 1000 for all four crossings.
  numbers = List.filled_by(15, i => Point { x: 1000, y: 150 * i }) + others
  labels = label_places(Run(samples.all[2]), numbers)
  expect labels.size == 4
  for label in labels {
    // A label is 210 by 68 cm, and a number is 88 cm across.
    expect numbers.all(
      number => (number.x - label.x).abs() > 149 or (number.y - label.y).abs() > 78
    )
  }
}

// Tries every 20 cm of the ring, for the nearest place where a label would fit with room to spare.
fn distance_to_room(crossing: Point, label: BoundingBox, taken: [BoundingBox]) -> Int {
  spare = 0.7 * label.height
  (width, height) = (label.width + spare, label.height + spare)
  var least = 2 * ring_width
  for x in 0..ring_width - width.to_int_clamped(0, ring_width) by 20 {
    for y in 0..ring_height - height.to_int_clamped(0, ring_height) by 20 {
      tried = BoundingBox { x: F64(x), y: F64(y), width, height }
      distance = middle(tried).distance(crossing)
      if distance < least and not taken.any(box => box.overlaps(tried)) { least = distance }
    }
  }

  least
}

fn expect_labels_at_crossings(tab: BrowserTab, run: Run) {
  labels = ground(tab, ".crossing rect")
  expect labels.size == run.crossings.size
  var taken = ground(tab, ".cone circle, .pin"), far = List<(Point, Point)>()
  for i, label in labels {
    crossing = run.frames[run.crossings[i].made].handler
    distance = middle(label).distance(crossing)
    expect not taken.any(box => box.overlaps(label))
    expect label.x >= 0.0 and label.x + label.width <= F64(ring_width)
    expect label.y >= 0.0 and label.y + label.height <= F64(ring_height)
    expect distance <= distance_to_room(crossing, label, taken)
    if distance > 100 { far.push((crossing, middle(label))) }
    taken.push(label)
  }

  expect tab.count(css(".crossing-line")) == far.size
  for (crossing, label) in far {
    expect tab.count(css(".crossing-line[points='{polyline([crossing, label])}']")) == 1
  }
}

test "on any route, a label is in the nearest room, and has a line if that's far" with test_tabs {
  set_time_limit(120s)

  // The first route is the sample's own, which makes all four crossings from one spot.
  seed = each(0..10)
  var plan = samples.all[2 - seed % 3], dice = random.new(seed)
  for _ in 0..2 * seed {
    (progress, x, y) = (dice.below(plan.finish()), dice.below(ring_width), dice.below(ring_height))
    plan.put_keyframe(if x % 2 == 0 { signal(progress, x, y) } else { stand(progress, x, y) })
  }

  plan.handler_speed = 900
  run = Run(plan)
  expect not run.crossings.is_empty()
  tab = open_plan(plan)
  for step in ["Handling", "Walk"] {
    tab.click(step)
    for width in [1280, 390] {
      tab.resize(width, 844)
      expect_labels_at_crossings(tab, run)
    }
  }
}
