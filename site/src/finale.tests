import test_tabs { css, open_tab }
import ./helpers { SilentSpeaker, enter }
import ./speaker { Speaker }

with test_tabs, Speaker = SilentSpeaker {}

// The Kesh has ten steps, and three words can fill them, so its par is four.
test "a dance at par, with no repeats or hints, wins gold" {
  tab = open_tab("/")
  expect tab.texts(css(".tally")) == ["0 words · par 4"]
  enter(tab, "butterfly yesterday yodeler")
  expect tab.count(css(".finale")) == 0
  enter(tab, "rain")
  expect tab.texts(css(".finale h3")) == ["Gold medal"] and tab.count(css(".missed, .over")) == 0
  expect tab.texts(css(".verse")) == ["butterfly, yesterday, yodeler, rain!"]
  expect tab.is_focused(css(".finale h3"))
}

test "the judge says which marks were missed" {
  tab = open_tab("/")
  enter(tab, "butterfly yesterday yesterday yak")
  expect tab.texts(css(".finale h3, .missed")) == ["Silver medal", "No word used twice"]
  tab.click("Start over")
  tab.click("Hint")
  enter(tab, "butterfly yodel lagoon nor relax")
  expect tab.texts(css(".finale h3, .missed"))
    == ["Bronze medal", "No more words than par", "No hints"]
  expect tab.texts(css(".tally.over")) == ["5 words · par 4"]
}

test "a hint still counts after its word is taken back, but not after starting over" {
  (button, medal) = each(("Take back", "Silver medal"), ("Start over", "Gold medal"))
  tab = open_tab("/")
  tab.click("Hint")
  tab.press_in("Next word", "enter")
  tab.click(button)
  enter(tab, "butterfly yesterday yodeler rain")
  expect tab.texts(css(".finale h3")) == [medal]
}
