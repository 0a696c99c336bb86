import test_tabs { BrowserTab, css, open_blank_tab, open_tab, role }
import ./helpers { SilentSpeaker, choose, enter, laid, saved_progress, steps_in }
import ./speaker { Speaker }

with test_tabs, Speaker = SilentSpeaker {}

fn title(tab: BrowserTab) -> Text { tab.texts(css("#dance-title, .facts")).join(", ") }

test "choosing a dance shows its steps, stops the dancer and clears the field" {
  tab = open_tab("/")
  enter(tab, "butterfly")
  tab.type("Next word", "yo")
  choose(tab, "Drowsy Maggie")
  expect title(tab) == "Drowsy Maggie, Reel · 4 bars" and tab.count(role(:dialog)) == 0
  expect steps_in(tab, 2) == "XXxXxxX" and steps_in(tab, 4) == "XxxXXX"
  expect laid(tab) == "" and tab.value("Next word") == "" and tab.is_disabled("Stop")
}

test "each dance keeps its words, through a reload too" {
  tab = open_tab("/")
  enter(tab, "otter record")
  choose(tab, "Soldier’s Joy")
  enter(tab, "alligator rabbit")
  tab.click("Take back")
  tab.reload()
  expect title(tab) == "Soldier’s Joy, Reel · 2 bars" and laid(tab) == "AL li GA tor"
  choose(tab, "The Kesh")
  expect laid(tab) == "OT ter re CORD"
}

test "a reload doesn't wipe out a hint" {
  tab = open_tab("/")
  tab.click("Hint")
  tab.reload()
  enter(tab, "butterfly yesterday yodeler rain")
  expect tab.texts(css(".missed")) == ["No hints"]
}

test "the list shows a dance's best medal, even after starting over" {
  tab = open_tab("/")
  enter(tab, "butterfly yesterday yodeler rain")
  tab.click("Start over")
  enter(tab, "butterfly yesterday yesterday yak")
  tab.click("Next: Soldier’s Joy")
  expect tab.is_focused("Next word")
  expect title(tab) == "Soldier’s Joy, Reel · 2 bars" and laid(tab) == ""
  tab.click("Dances")
  expect tab.count(css("dialog [data-medal]")) == 1
  expect tab.attribute(css("dialog li:first-child .rosette"), "data-medal") == "gold"
}

test "two tabs on different dances keep each other's words" {
  (first, second) = (open_tab("/"), open_tab("/"))
  choose(second, "Soldier’s Joy")
  enter(first, "butterfly")
  enter(second, "alligator")
  enter(first, "yodel")
  first.reload()
  expect laid(first) == "AL li GA tor"
  choose(first, "The Kesh")
  expect laid(first) == "BUT ter fly YO del"
}

test "saved words that break the rules are dropped" {
  tab = open_blank_tab()
  tab.store(:local, "progress", saved_progress("kesh", "OT-ter RAB-bit", current: "gone"))
  tab.visit("/")
  expect title(tab) == "The Kesh, Jig · 2 bars" and laid(tab) == "OT ter"
}

test "each dance is listed with its first two bars" {
  tab = open_tab("/")
  tab.click("Dances")

  // The Irish Washerwoman opens with "Xxx Xxx" and "Xxx X-x".
  expect tab.texts(css("dialog li:nth-child(3)")) == ["The Irish Washerwoman Jig · 4 bars"]
  expect tab.count(css("dialog li:nth-child(3) [data-stress=heavy]")) == 4
  expect tab.count(css("dialog li:nth-child(3) [data-stress=light]")) == 7
}
