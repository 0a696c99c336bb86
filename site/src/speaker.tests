import test_tabs { css, open_tab, role, wait }
import ./helpers { enter }

// The other tests use a silent speaker. This one runs in Chromium, and fails if it refuses a call.
// What's heard, and when, is checked by test/sound.mjs.
test "the browser plays a whole dance, and can be interrupted" with test_tabs {
  set_time_limit(2m)
  tab = open_tab("/")
  tab.click("Hear the steps")
  wait(300ms)
  enter(tab, "butterfly yesterday yodeler rain")
  wait(300ms)
  expect tab.texts(css(".sounding")) == ["BUT"]
  tab.click("Stop")
  expect tab.count(css(".sounding")) == 0 and tab.count(role(:alert)) == 0
}
