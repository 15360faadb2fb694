import test_tabs { BrowserTab, css }
import ../helpers { open_plan }
import ../rules/fixtures { row_plan, signal, stand }

with test_tabs

// How far below her her call is drawn, in centimeters.
fn call_offset(tab: BrowserTab) -> Text? {
  if tab.count(css(".call")) == 0 { none } else { tab.attribute(css(".call"), "y") }
}

test "her call shows above her for 600 ms" {
  tab = open_plan(row_plan([stand(0, 1100, 1300), signal(100, 1200, 1300)]))
  for (time, is_shown) in [("799", false), ("800", true), ("1399", true), ("1400", false)] {
    tab.type("Playhead", time)
    expect call_offset(tab) == (if is_shown { some("-130") } else { none })
  }
}

test "her call goes below her if she's under 2 m from the top fence" {
  (down, offset) = each((200, "-130"), (199, "140"))
  expect call_offset(open_plan(row_plan([signal(0, 1200, down)]))) == offset
}
