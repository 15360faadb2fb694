import test_tabs { css }
import ../helpers { middles, open_plan }
import ../samples

test "in Club night, the crossing in front is labeled halfway along leg D–E" with test_tabs {
  tab = open_plan(samples.club_night)
  tab.resize(each(1280, 390), 844)
  tab.click(each("Handling", "Walk"))
  expect tab.texts(css(".crossing")) == ["in front", "behind"]
  expect middles(tab, ".crossing rect")[0].distance(Point { x: 2090, y: 1060 }) <= 100
  label = tab.bounding_boxes(css(".crossing rect"))[0]
  expect not label.overlaps(tab.bounding_boxes(css(".cone circle"))[6])
}

test "on Wraps to solve, no crossing's label touches a number, on any screen" with test_tabs {
  tab = open_plan(samples.all[2])
  tab.resize(each(1280, 360), 800)
  tab.click(each("Handling", "Walk"))
  labels = tab.bounding_boxes(css(".crossing rect"))
  expect labels.size == 4
  for number in tab.bounding_boxes(css(".cone circle")) {
    expect labels.all(
      label => label.x > number.x + number.width
        or number.x > label.x + label.width
        or label.y > number.y + number.height
        or number.y > label.y + label.height
    )
  }
}

test "labels keep off the numbers, even a column of them with no gap" (others: [Point; 15]) {
  // She stands at x = 1000 for all four crossings.
  numbers = List.filled_by(15, i => Point { x: 1000, y: 150 * i }) + others
  labels = label_places(Run(samples.all[2]), numbers)
  expect labels.size == 4
  for label in labels {
    // A label is 210 by 68 cm, and a number is 88 cm across.
    expect numbers.all(
      number => (number.x - label.x).abs() > 149 or (number.y - label.y).abs() > 78
    )
  }
}
