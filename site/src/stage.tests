import test_tabs { BrowserTab, css, open_blank_tab, open_tab, wait }
import ./helpers { SilentSpeaker, chip, enter, kesh_link, laid }
import ./speaker { Speaker }

with test_tabs, Speaker = SilentSpeaker {}

test "her shoulders stay perfectly still while her feet move" {
  set_time_limit(2m)
  tab = open_tab("/")
  shoulders = tab.bounding_box(css(".shoulders"))
  enter(tab, "butterfly yesterday yodeler rain")
  var foot_heights = Set<Text>()
  for _ in 0..30 {
    wait(70ms)
    expect tab.bounding_box(css(".shoulders")) == shoulders
    foot_heights.add(tab.bounding_box(css(".right-leg .foot")).y.to_fixed(0))
  }

  expect foot_heights.size > 8
}

test "she strikes a heel for a stress and a toe otherwise, on each foot in turn" {
  tab = open_tab("/")
  enter(tab, "abracadabra")
  wait(100ms)
  for (leg, strike) in [("right", "heel"), ("left", "toe"), ("right", "toe"), ("left", "heel")] {
    expect tab.count(css(".spark")) == 1 and tab.count(css(".{leg}-leg .spark.{strike}")) == 1
    wait(217ms)
  }
}

test "a lamp lights for each full bar, and the fiddler plays only in those" {
  tab = open_tab("/")
  enter(tab, "butterfly yodel")
  wait(100ms)
  expect tab.count(css(".lamp")) == 2 and tab.count(css(".lit, .fiddler.playing")) == 0
  enter(tab, "lagoon")
  wait(1200ms)
  expect tab.count(css(".lit")) == 1 and tab.count(css(".fiddler.playing")) == 1
  wait(200ms)
  expect tab.texts(css(".sounding")) == ["GOON"] and tab.count(css(".fiddler.playing")) == 0
}

test "the fiddler has the end of his bow in his hand, at rest and all through a stroke" {
  set_time_limit(2m)
  tab = open_tab(kesh_link)
  for moment in 0..8 {
    (hand, bow) = (tab.bounding_box(css(".fiddler .hand")), tab.bounding_box(css(".bow")))
    expect hand.x <= bow.x <= hand.x + hand.width
    expect hand.y <= bow.y + bow.height <= hand.y + hand.height
    expect tab.count(css(".fiddler.playing")) == min(moment, 1)
    if moment == 0 { tab.click("Watch it") }
    wait(170ms)
  }
}

fn expect_dancing_in_sight(tab: BrowserTab, window_height: Int) {
  stage = tab.bounding_box(css(".stage"))
  expect tab.is_enabled("Stop")
  expect stage.y.round() >= 0.0 and (stage.y + stage.height).round() <= F64(window_height)
}

test "on a short phone, the last word brings the stage into sight, and the medal has the focus" {
  set_time_limit(2m)
  tab = open_blank_tab()
  tab.add_touch_screen()
  tab.resize(375, 553)
  tab.visit("/")
  enter(tab, "butterfly yesterday yodeler")
  tab.tap(chip("RAIN"))
  for _ in 0..5 {
    expect_dancing_in_sight(tab, 553)
    wait(1s)
  }

  expect tab.is_focused(css(".finale h3", text: "Gold medal"))
}

test "on a short phone, a word that isn't the last leaves the page where it was scrolled to" {
  set_time_limit(2m)
  tab = open_blank_tab()
  tab.add_touch_screen()
  tab.resize(375, 553)
  tab.visit("/")
  enter(tab, "butterfly")
  wait(2s)
  tab.scroll_by(css(".heading"), 0.0, 1000.0)
  while tab.bounding_box(chip("YES-ter-day")).y > 480.0 { tab.scroll_by(css(".shelf"), 0.0, 40.0) }
  stage = tab.bounding_box(css(".stage"))
  expect stage.y < 0.0
  tab.tap(chip("YES-ter-day"))
  for _ in 0..3 {
    expect laid(tab) == "BUT ter fly YES ter day" and tab.bounding_box(css(".stage")) == stage
    wait(1s)
  }
}

test "on a phone that's on its side, Watch it brings the stage into sight" {
  set_time_limit(2m)
  tab = open_blank_tab()
  tab.resize(740, 360)
  tab.visit(kesh_link)
  tab.click("Watch it")
  for _ in 0..5 {
    expect_dancing_in_sight(tab, 360)
    wait(1s)
  }
}

type Start = last_word | watch_it | dance_my_words | hear_the_steps

// Eight bars, with one word to each.
const long_link = "/?dance=jig.{"X-----".repeat(8)}&words=DRUM.MOON.NET.TEA.ARM.MAP.PIG.GOAT"

test "whatever the screen and the start, the stage stays in sight while the sheet follows her" {
  set_time_limit(5m)
  (width, height) = each((320, 480), (740, 360), (932, 330))
  start = each(Start.all)
  tab = open_blank_tab()
  tab.resize(width, height)
  tab.set_frame_rate(4)
  tab.visit(long_link)
  if start != :watch_it {
    tab.click("Try it with my own words")
    enter(tab, "drum moon net tea arm map pig")
  }

  match start {
    :last_word => enter(tab, "goat")
    :watch_it => tab.click("Watch it")
    :dance_my_words => tab.click("Dance my words")
    :hear_the_steps => {
      // This one interrupts a dance, so the sheet goes back to the free step before it begins.
      tab.click("Dance my words")
      wait(1s)
      tab.click("Hear the steps")
    }
  }

  expect_dancing_in_sight(tab, height)
  for _ in 0..7 {
    wait(1200ms)
    expect_dancing_in_sight(tab, height)
    (sheet, step) = (tab.bounding_box(css(".sheet")), tab.bounding_box(css(".sounding")))
    expect sheet.y <= step.y and step.y + step.height <= sheet.y + sheet.height
  }
}

test "a player who scrolls away from the dancer isn't pulled back" {
  set_time_limit(2m)
  tab = open_blank_tab()
  tab.resize(740, 360)
  tab.set_frame_rate(4)
  tab.visit(long_link)
  tab.click("Watch it")
  tab.scroll_by(css(".stage"), 0.0, 1000.0)
  place = tab.bounding_box(css(".finale"))
  wait(8s)
  expect place.y < 360.0 and tab.bounding_box(css(".finale")) == place
}
