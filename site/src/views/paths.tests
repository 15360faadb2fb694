import random
import test_tabs { BoundingBox, BrowserTab, css }
import ../helpers { drawn_at, ground, middle, open_plan, open_straight }
import ../rules/fixtures { signal, stand }
import ../samples

with test_tabs

test "in Club night, the crossing in front is labeled halfway along leg D–E" {
  tab = open_plan(samples.club_night)
  tab.resize(each(1280, 390), 844)
  tab.click(each("Handling", "Walk"))
  expect tab.texts(css(".crossing")) == ["in front", "behind"]
  label = ground(tab, ".crossing rect")[0]
  expect middle(label).distance(Point { x: 2090, y: 1060 }) <= 100
  expect not label.overlaps(ground(tab, ".cone circle")[6])
}

// Boxes that only touch don't overlap, so this adds a hair all round.
fn widened(box: BoundingBox) -> BoundingBox {
  BoundingBox {
    x: box.x - 0.01,
    y: box.y - 0.01,
    width: box.width + 0.02,
    height: box.height + 0.02,
  }
}

test "on Wraps to solve, no crossing's label touches a number, on any screen" {
  tab = open_plan(samples.all[2])
  tab.resize(each(1280, 360), 800)
  tab.click(each("Handling", "Walk"))
  labels = tab.bounding_boxes(css(".crossing rect"))
  expect labels.size == 4
  for number in tab.bounding_boxes(css(".cone circle")) {
    expect not labels.any(label => label.overlaps(widened(number)))
  }
}

test "a crossing is labeled in the ring where she makes it, clear of her keyframe" {
  // She crosses y = 1000 while the dog is in the tunnel. From 1050, that's too near B for a label.
  for (from, label) in [(1100, "1700 996"), (1050, "1700 948")] {
    tab = open_straight([stand(0, 1700, 1300), stand(200, 1700, from), stand(249, 1700, 800)])
    expect tab.texts(css(".crossing")) == ["in front"] and drawn_at(tab, ".crossing") == label
  }
}

fn is_in_ring(box: BoundingBox) -> Bool {
  0.0 <= box.x <= F64(ring_width) - box.width and 0.0 <= box.y <= F64(ring_height) - box.height
}

// Tries every 20 cm round the crossing, for a place where the label would fit with room to spare.
fn has_nearer_room(crossing: Point, label: BoundingBox, taken: [BoundingBox]) -> Bool {
  (distance, spare) = (middle(label).distance(crossing), 0.7 * label.height)
  (width, height) = (label.width + spare, label.height + spare)
  for across in -distance..distance by 20 {
    for down in -distance..distance by 20 {
      if across * across + down * down >= distance * distance { continue }
      (x, y) = (F64(crossing.x + across) - width / 2.0, F64(crossing.y + down) - height / 2.0)
      tried = BoundingBox { x, y, width, height }
      if is_in_ring(tried) and not taken.any(box => box.overlaps(tried)) { return true }
    }
  }

  false
}

data Drawing { labels: List<BoundingBox>, marks: List<BoundingBox>, lines: List<Text?> }

fn measure(tab: BrowserTab) -> Drawing {
  Drawing {
    labels: ground(tab, ".crossing rect"),
    marks: ground(tab, ".cone circle, .pin, .dot"),
    lines: List.filled_by(
      tab.count(css(".crossing-line")),
      i => tab.attribute(css(":nth-child({i + 1} of .crossing-line)"), "points"),
    ),
  }
}

fn expect_labels_at_crossings(drawing: Drawing, crossings: [Point]) {
  expect drawing.labels.size == crossings.size and not crossings.is_empty()
  var taken = copy drawing.marks, lines = List<Text?>()
  for i, label in drawing.labels {
    crossing = crossings[i]
    expect is_in_ring(label) and not taken.any(box => box.overlaps(label))
    expect not has_nearer_room(crossing, label, taken)
    if middle(label).squared_distance(crossing) > 100 * 100 {
      lines.push(polyline([crossing, middle(label)]))
    }

    taken.push(label)
  }

  expect drawing.lines == lines
}

test "on any route, a label is in the nearest room, and has a line if that's far" {
  set_time_limit(120s)

  // The first is Wraps to solve as it comes, where she makes all four crossings from one spot.
  seed = each(0..8)
  var plan = samples.all[if seed % 2 == 0 { 2 } else { 0 }], dice = random.new(seed)
  for _ in 0..4 * seed {
    (progress, x, y) = (dice.below(plan.finish()), dice.below(ring_width), dice.below(ring_height))
    plan.put_keyframe(if x % 2 == 0 { signal(progress, x, y) } else { stand(progress, x, y) })
  }

  plan.handler_speed = 900
  tab = open_plan(plan)
  var drawings = List<Drawing>()
  for step in ["Handling", "Walk"] {
    tab.click(step)
    for width in [1280, 390] {
      tab.resize(width, 844)
      drawings.push(measure(tab))
    }
  }

  run = Run(plan)
  crossings = run.crossings.map(crossing => crossing.place)
  for drawing in drawings { expect_labels_at_crossings(drawing, crossings) }
}
