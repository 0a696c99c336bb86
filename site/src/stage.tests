import test_tabs { css, open_tab, wait }
import ./helpers { SilentSpeaker, enter }
import ./speaker { Speaker }

with test_tabs, Speaker = SilentSpeaker {}

test "her shoulders stay perfectly still while her feet move" {
  set_time_limit(2m)
  tab = open_tab("/")
  shoulders = tab.bounding_box(css(".shoulders"))
  enter(tab, "butterfly yesterday yodeler rain")
  var foot_heights = Set<Text>()
  for _ in 0..30 {
    wait(70ms)
    expect tab.bounding_box(css(".shoulders")) == shoulders
    foot_heights.add(tab.bounding_box(css(".right-leg .foot")).y.to_fixed(0))
  }

  expect foot_heights.size > 8
}

test "she strikes a heel for a stress and a toe otherwise, on each foot in turn" {
  tab = open_tab("/")
  enter(tab, "abracadabra")
  wait(100ms)
  for (leg, strike) in [("right", "heel"), ("left", "toe"), ("right", "toe"), ("left", "heel")] {
    expect tab.count(css(".spark")) == 1 and tab.count(css(".{leg}-leg .spark.{strike}")) == 1
    wait(217ms)
  }
}

test "a lamp lights for each full bar, and the fiddler plays only in those" {
  tab = open_tab("/")
  enter(tab, "butterfly yodel")
  wait(100ms)
  expect tab.count(css(".lamp")) == 2 and tab.count(css(".lit, .fiddler.playing")) == 0
  enter(tab, "lagoon")
  wait(1200ms)
  expect tab.count(css(".lit")) == 1 and tab.count(css(".fiddler.playing")) == 1
  wait(200ms)
  expect tab.texts(css(".sounding")) == ["GOON"] and tab.count(css(".fiddler.playing")) == 0
}
