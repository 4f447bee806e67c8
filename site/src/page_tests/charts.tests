// The charts of the last hour.
import test_tabs { BrowserTab, css, open_tab, wait }
import ./helpers { gauge, really_inside }

with test_tabs

// How far down its chart the newest point of a line is, from 0 to 100.
fn line_end(tab: BrowserTab, line: Str) -> F64 {
  points = tab.attribute(css(line), "points") else panic("no points")
  points.cut_last(',').1?.to_float() else panic("no last point")
}

test "the charts show the gauge above the true charge, and less current than was asked for" {
  set_time_limit(2m)
  tab = open_tab("/")
  tab.click("Rush")
  wait(5s)
  (says, inside) = (gauge(tab), really_inside(tab))
  expect (100 - line_end(tab, ".fullness polyline.apparent") - F64(says)).abs() < 2
  expect (100 - line_end(tab, ".fullness polyline.real") - F64(inside)).abs() < 2
  expect line_end(tab, ".rate polyline.apparent") == 16.7
  expect 30 < line_end(tab, ".rate polyline.real") < 45
}
