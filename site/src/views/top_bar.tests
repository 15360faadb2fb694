import test_tabs { css, open_tab }
import ../helpers { open_straight, saved }
import ../rules/fixtures { signal, straight_plan }

with test_tabs

test "a course can be built from an empty ring" {
  tab = open_tab("/")
  tab.click("Plans")
  tab.click("New, empty ring")
  expect tab.is_visible("The ring is empty")
  tab.click("Walk")
  tab.click("Edit the course")
  tab.click("Add jump")
  tab.click("Add tunnel")
  tab.type("Course name", "Saturday")
  tab.click("Walk")
  expect tab.texts(css(".paper h2")) == ["Saturday"] and tab.texts(css(".cone")) == ["1", "2"]
}

test "her own plan is replaced only if she agrees, and comes back from a file" {
  keyframes = [signal(150, 900, 1300)]
  tab = open_straight(keyframes)
  tab.click("Plans")
  tab.click("Save to a file")
  for answer in ["Cancel", "Replace"] {
    expect saved(tab) == straight_plan(keyframes)
    tab.click("Plans")
    tab.click("Sample: Horseshoe")
    tab.click(answer)
  }

  expect saved(tab).name == "Horseshoe" and tab.is_visible(css(".all-clear"))
  file = tab.downloads()[0]
  tab.add_file(file.name, "application/json", file.body)
  tab.type(css("#plan-file"), "Straight line.json")
  expect saved(tab) == straight_plan(keyframes)
}

test "a file that isn't a plan changes nothing" {
  tab = open_straight([])
  tab.add_file("notes.json", "application/json", "[1, 2]".bytes)
  tab.type(css("#plan-file"), "notes.json")
  expect tab.has_text(css(".toast"), "isn't a plan") and saved(tab) == straight_plan([])
}
