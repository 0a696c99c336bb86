import test_tabs { BrowserTab, css, open_tab }
import ./helpers { SilentSpeaker, enter }
import ./speaker { Speaker }

with test_tabs, Speaker = SilentSpeaker {}

// The steps that a bar shows, with X for a heavy one and x for a light one.
pub fn steps_in(tab: BrowserTab, bar: Int) -> Text {
  steps = ".sheet .bar:nth-child({bar}) .step"
  signs = List.filled_by(tab.count(css(steps)), index => {
    mark = css("{steps}:nth-of-type({index + 1}) .mark")
    if tab.attribute(mark, "data-stress") == "heavy" { "X" } else { "x" }
  })

  signs.join("")
}

test "the first dance is written out in bars" {
  tab = open_tab("/")
  expect tab.texts(css("#dance-title")) == ["The Kesh"]
  expect tab.count(css(".sheet .bar")) == 2
  expect steps_in(tab, 1) == "XxxXxx" and steps_in(tab, 2) == "XxxX"
}

test "a held step is as wide as its pulses" {
  set_time_limit(2m)
  widths = open_tab("/").bounding_boxes(css(".bar:last-child .step")).map(box => box.width)
  expect widths.map(width => (width / widths[0]).to_fixed(1)) == ["1.0", "1.0", "1.0", "3.0"]
}

test "a word's syllables make one tile, even across a bar line" {
  tab = open_tab("/")
  enter(tab, "butterfly yodel lagoon")
  expect tab.texts(css(".laid.first")) == ["BUT", "YO", "la"]
  expect tab.texts(css(".laid.last")) == ["fly", "del", "GOON"]
  expect tab.texts(css(".laid.odd")) == ["YO", "del"]
}
