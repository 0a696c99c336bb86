import test_tabs { css, open_tab }
import ./helpers { SilentSpeaker, choose, enter, kesh_link, laid }
import ./speaker { Speaker }

with test_tabs, Speaker = SilentSpeaker {}

test "a tab that was left open doesn't wipe out the words laid in another" {
  (first, second) = (open_tab("/"), open_tab("/"))
  enter(second, "butterfly yesterday")
  first.click("Hint")
  second.reload()
  expect laid(second) == "BUT ter fly YES ter day" and laid(first) == laid(second)
}

test "a hint counts in every tab, until one starts over" {
  (first, second) = (open_tab("/"), open_tab("/"))
  first.click("Hint")
  enter(second, "butterfly yesterday yodeler rain")
  expect second.texts(css(".finale h3, .missed")) == ["Silver medal", "No hints"]
  first.click("Start over")
  enter(second, "butterfly yesterday yodeler rain")
  expect second.texts(css(".finale h3, .missed")) == ["Gold medal"]
}

test "a move on another dance, in another tab, doesn't interrupt this one" {
  (first, second) = (open_tab("/"), open_tab("/"))
  enter(first, "butterfly")
  choose(second, "Soldier’s Joy")
  enter(second, "alligator")
  expect laid(first) == "BUT ter fly" and first.is_enabled("Stop")
}

test "a friend's dance stays open while the same one is played in another tab" {
  watching = open_tab(kesh_link)
  enter(open_tab("/"), "otter")
  expect laid(watching) == "BUT ter fly YES ter day YO del er RAIN"
  watching.click("Try it with my own words")
  expect laid(watching) == "OT ter"
}
