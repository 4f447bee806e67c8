// The pit stop's panel.
import test_tabs { css, open_tab, wait }

with test_tabs

test "a pit stop counts down, and then shows its score and its medal" {
  set_time_limit(2m)
  tab = open_tab("/")
  tab.type("Charging rate", "30")
  tab.click("Start")
  wait(2500ms)
  expect tab.has_text(css(".challenge p"), "7:") and tab.count(css(".won")) == 0
  wait(8s)
  expect tab.has_text(css(".challenge p"), "A clean stop, with 334 million stored.")
  expect tab.texts(css(".challenge li"))
    == ["★ Bronze 320", "☆ Silver 400", "☆ Gold 520", "Best 334"]
}
