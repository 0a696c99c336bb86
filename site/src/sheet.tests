import test_tabs { css, open_tab }
import ./helpers { SilentSpeaker, enter, steps_in }
import ./speaker { Speaker }

with test_tabs, Speaker = SilentSpeaker {}

test "the first dance is written out in bars" {
  tab = open_tab("/")
  expect tab.texts(css("#dance-title")) == ["The Kesh"]
  expect tab.count(css(".sheet .bar")) == 2
  expect steps_in(tab, 1) == "XxxXxx" and steps_in(tab, 2) == "XxxX"
}

test "a held step is as wide as its pulses" {
  set_time_limit(2m)
  widths = open_tab("/").bounding_boxes(css(".bar:last-child .step")).map(box => box.width)
  expect widths.map(width => (width / widths[0]).to_fixed(1)) == ["1.0", "1.0", "1.0", "3.0"]
}

test "a word's syllables make one tile, even across a bar line" {
  tab = open_tab("/")
  enter(tab, "butterfly yodel lagoon")
  expect tab.texts(css(".laid.first")) == ["BUT", "YO", "la"]
  expect tab.texts(css(".laid.last")) == ["fly", "del", "GOON"]
  expect tab.texts(css(".laid.odd")) == ["YO", "del"]
}
