import test_tabs { css, open_tab }
import ../helpers { drop, pick_row }

with test_tabs

test "a long text's list starts with the rows nearby, and any other can be searched for" {
  set_time_limit(120s)
  units = List.filled_by(130, n => "Unit {n} shall run.")
  tab = open_tab("/")
  drop(tab, "units.txt", "1 Units\n{units[..8].join(" ")} It is day. {units[8..].join(" ")}")
  tab.click("Break it down")
  tab.click("Attach “It is day.” to…")
  expect tab.texts(css("[role=option] span"))[..2] == ["1 Units", "Unit 3 shall run."]
  expect tab.is_visible("101 of 131 rows. Type to find another.")
  pick_row(tab, "req-130")
  expect tab.is_visible("Context for “Unit 129 shall run.” (REQ-130)")
}
