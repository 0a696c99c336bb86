import test_tabs { BrowserTab, css, open_tab }

with test_tabs

// The steps that a bar shows, with X for a heavy one and x for a light one.
pub fn steps_in(tab: BrowserTab, bar: Int) -> Text {
  steps = ".sheet .bar:nth-child({bar}) .step"
  signs = List.filled_by(tab.count(css(steps)), index => {
    mark = css("{steps}:nth-of-type({index + 1}) .mark")
    if tab.attribute(mark, "data-stress") == "heavy" { "X" } else { "x" }
  })

  signs.join("")
}

test "the first dance is written out in bars" {
  tab = open_tab("/")
  expect tab.texts(css("#dance-title")) == ["The Kesh"]
  expect tab.count(css(".sheet .bar")) == 2
  expect steps_in(tab, 1) == "XxxXxx" and steps_in(tab, 2) == "XxxX"
}
