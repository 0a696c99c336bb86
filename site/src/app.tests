import test_tabs { css, open_tab }
import ./helpers { SilentSpeaker, choose, enter }
import ./speaker { Speaker }

with test_tabs, Speaker = SilentSpeaker {}

test "on a phone, a long routine scrolls to keep the next step in sight" {
  set_time_limit(3m)
  tab = open_tab("/")
  tab.resize(360, 740)
  choose(tab, "The Silver Spear")
  enter(tab, "kangaroo overcoat tablecloth hamburger reverberation neapolitan narcissus")
  tab.click("Stop")
  sheet = tab.bounding_box(css(".sheet"))
  next = tab.bounding_box(css(".next"))
  expect sheet.y <= next.y and next.y + next.height <= sheet.y + sheet.height
  expect not tab.overflows_horizontally(css("html, .paper, .controls"))
}

test "the page survives a visitor who presses things at random" {
  set_time_limit(3m)
  open_tab("/").run_random_steps(40)
}
