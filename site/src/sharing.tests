import test_tabs { css, open_tab, wait }
import ./helpers { SilentSpeaker, enter, laid }
import ./speaker { Speaker }

with test_tabs, Speaker = SilentSpeaker {}

pub const kesh_link = "/?dance=kesh&words=BUT-ter-fly.YES-ter-day.YO-del-er.RAIN"

test "a finished dance's link carries its words" {
  tab = open_tab("/")
  enter(tab, "butterfly yesterday yodeler rain")
  tab.click("Copy a link")
  link = tab.copied() else ""
  expect link.starts_with("http") and link.ends_with(kesh_link)
  expect tab.has_text(css(".toast"), "Link copied.")
}

test "a friend's dance can be watched, and leaves the visitor's own words and medals alone" {
  tab = open_tab("/")
  enter(tab, "otter")
  tab.visit(kesh_link)
  expect laid(tab) == "BUT ter fly YES ter day YO del er RAIN"
  expect tab.count(css(".prompt")) == 0
  tab.click("Watch it")
  wait(100ms)
  expect tab.texts(css(".sounding")) == ["BUT"]
  tab.click("Try it with my own words")
  expect laid(tab) == "OT ter" and tab.address() == "/" and tab.is_disabled("Stop")
  tab.click("Dances")
  expect tab.count(css(".rosette")) == 10 and tab.count(css("[data-medal]")) == 0
}

test "a homemade routine travels in its link" {
  tab = open_tab("/?dance=jig.xXxX--&words=to-MA-to.OAK")
  expect tab.texts(css("#dance-title, .facts")) == ["A Homemade Jig", "Jig · 1 bar"]
  expect laid(tab) == "to MA to OAK"
}

test "a link that's cut short or breaks a rule is explained" {
  tab = open_tab(
    each(
      "/?dance=kesh&words=BUT-ter-fly.YES-te",
      "/?dance=kesh&words=BUT-ter-fly.DI-no-saur.RA-di-o.OAK",
      "/?dance=jig.X-----&words=YURT",
      "/?dance=waltz",
    )
  )

  expect tab.has_text(css(".toast"), "That link doesn’t hold a finished dance.")
  expect tab.texts(css("#dance-title")) == ["The Kesh"] and laid(tab) == "" and tab.address() == "/"
}

test "a link still opens with a sentence's full stop, or more words, after its last step" {
  tab = open_tab("{kesh_link}{each(".", ".NOON")}")
  expect laid(tab) == "BUT ter fly YES ter day YO del er RAIN" and tab.count(css(".toast")) == 0
}

test "nothing that can be pressed beside a friend's dance changes the saved progress" {
  tab = open_tab("/")
  enter(tab, "otter")
  tab.click("Hint")
  saved = tab.stored(:local, "progress") else ""
  expect saved.contains("OT-ter")
  tab.visit(each(kesh_link, "/?dance=jig.xXxX--&words=to-MA-to.OAK"))
  for button in ["Watch it", "Dance the words", "Hear the steps", "Stop", "Lively", "Mute"] {
    tab.click(button)
    expect tab.stored(:local, "progress") == saved
  }
}
