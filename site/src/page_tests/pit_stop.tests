// The pit stop's panel.
import test_tabs { css, open_tab, wait }
import ./helpers { load, open_page }

with test_tabs

test "a pit stop counts down, and then shows its score and its medal" {
  set_time_limit(2m)
  tab = open_tab("/")
  tab.type("Charging rate", "30")
  tab.click("Start")
  wait(2500ms)
  expect tab.has_text(css(".challenge p"), "7:") and tab.count(css(".won")) == 0
  wait(8s)
  expect tab.has_text(css(".challenge p"), "A clean stop, with 334 million stored.")
  expect tab.texts(css(".challenge li"))
    == ["★ Bronze 320", "☆ Silver 400", "☆ Gold 520", "Best 334"]
}

test "a pit stop that plates says when, still wins its medals, and ends at rest" {
  set_time_limit(2m)
  tab = open_page()
  load(tab, "Fine powder")
  tab.type("Charging rate", "45")
  tab.click("Start")
  wait(11s)
  expect tab.texts(css(".challenge p"))
    == ["Metal plated at 9:49, with 403 million stored. Try a lower rate, or thinner grains."]
  expect tab.texts(css(".won")) == ["★ Bronze 320", "★ Silver 400"] and tab.is_visible("Resting")
}
