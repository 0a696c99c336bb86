import test_tabs { css, open_tab, wait }
import ./helpers {
  SilentSpeaker, enter, kesh_link, laid, marked_on_sheet, my_words, prompt, remove_words, taps,
  teach,
}
import ./speaker { Speaker }

with test_tabs, Speaker = SilentSpeaker {}

const ruth_words = "words=BUT-ter-fly.YES-ter-day.YO-del-er.RUTH"

test "a finished dance's link carries its words" {
  tab = open_tab("/")
  enter(tab, "butterfly yesterday yodeler rain")
  tab.click("Copy a link")
  link = tab.copied() else ""
  expect link.starts_with("http") and link.ends_with(kesh_link)
  expect tab.has_text(css(".toast"), "Link copied.")
}

test "a friend's dance can be watched, and leaves the visitor's own words and medals alone" {
  tab = open_tab("/")
  enter(tab, "otter")
  tab.visit(kesh_link)
  expect laid(tab) == "BUT ter fly YES ter day YO del er RAIN"
  expect tab.count(css(".prompt")) == 0
  tab.click("Watch it")
  wait(100ms)
  expect tab.texts(css(".sounding")) == ["BUT"]
  tab.click("Try it with my own words")
  expect laid(tab) == "OT ter" and tab.address() == "/" and tab.is_disabled("Stop")
  tab.click("Dances")
  expect tab.count(css(".rosette")) == 10 and tab.count(css("[data-medal]")) == 0
}

test "a homemade routine travels in its link" {
  tab = open_tab("/?dance=jig.xXxX--&words=to-MA-to.OAK")
  expect tab.texts(css("#dance-title, .facts")) == ["A Homemade Jig", "Jig · 1 bar"]
  expect laid(tab) == "to MA to OAK"
}

test "a link that's cut short or breaks a rule is explained" {
  tab = open_tab(
    each(
      "/?dance=kesh&words=BUT-ter-fly.YES-te",
      "/?dance=kesh&words=BUT-ter-fly.DI-no-saur.RA-di-o.OAK",
      "/?dance=jig.X-----&words=YURT",
      "/?dance=waltz",
    )
  )

  expect tab.has_text(css(".toast"), "That link doesn’t hold a finished dance.")
  expect tab.texts(css("#dance-title")) == ["The Kesh"] and laid(tab) == "" and tab.address() == "/"
}

test "a link still opens with a sentence's full stop, or more words, after its last step" {
  tab = open_tab("{kesh_link}{each(".", ".NOON")}")
  expect laid(tab) == "BUT ter fly YES ter day YO del er RAIN" and tab.count(css(".toast")) == 0
}

test "nothing that can be pressed beside a friend's dance changes the saved progress" {
  tab = open_tab("/")
  enter(tab, "otter")
  tab.click("Hint")
  saved = tab.stored(:local, "progress") else ""
  expect saved.contains("OT-ter")
  tab.visit(each(kesh_link, "/?dance=jig.xXxX--&words=to-MA-to.OAK"))
  for button in ["Watch it", "Dance the words", "Hear the steps", "Stop", "Lively", "Mute"] {
    tab.click(button)
    expect tab.stored(:local, "progress") == saved
  }
}

test "a friend sees and hears a taught word as it was sent, and isn't taught it" {
  set_time_limit(2m)
  sender = open_tab("/")
  teach(sender, "BREN-dan RUTH")
  enter(sender, "butterfly yesterday yodeler ruth")
  sender.click("Copy a link")
  query = (sender.copied() else "").cut('?').1 else panic("no link was copied")
  expect query == "dance=kesh&taught=RUTH&{ruth_words}"

  theirs = each("ruth", "RU-th ru-TH")
  friend = open_tab("/", browser: "friend")
  teach(friend, theirs)
  saved = (friend.stored(:local, "taught"), friend.stored(:local, "progress"))
  friend.visit("/?{query}{each("", ".")}")
  expect laid(friend) == "BUT ter fly YES ter day YO del er RUTH"
  expect marked_on_sheet(friend) == ["RUTH sender’s"] and my_words(friend) == theirs
  friend.click("Watch it")
  expect taps() == "XxxXxxXxxX".repeat(2)
  expect (friend.stored(:local, "taught"), friend.stored(:local, "progress")) == saved

  friend.click("Try it with my own words")
  enter(friend, "butterfly yesterday yodeler ruth")
  expect laid(friend) == "BUT ter fly YES ter day YO del er" and my_words(friend) == theirs
}

test "a link is refused for a word that it doesn't give as taught, or that couldn't be" {
  set_time_limit(2m)
  taught = each(
    "",
    "taught=&",
    "taught=ruth&",
    "taught=RUTH.R2D2&",
    "taught=RUTH.bren-dan&",
    "taught=RUTH.A-a-a-a-a-a-a&",
    "taught=RUTH.ABCDEFGHIJK&",
    "taught=RUTH.BUTT-er&",
    "taught=RUTH.AD-DRESS&",
    "taught=RUTH.ruth.RU-th&",
    "taught=RUTH.BUT-ter-fly&",
  )

  tab = open_tab("/")
  if each(false, true) { teach(tab, "RUTH") }
  tab.visit("/?dance=kesh&{taught}{ruth_words}")
  expect tab.has_text(css(".toast"), "That link doesn’t hold a finished dance.") and laid(tab) == ""
}

test "a link that was sent still has a word that's removed, even while it's being watched" {
  tab = open_tab("/")
  teach(tab, "RUTH")
  tab.visit("/?dance=kesh&taught=RUTH&{ruth_words}")
  remove_words(tab, "RUTH")
  for _ in 0..2 {
    expect laid(tab).ends_with("er RUTH") and marked_on_sheet(tab) == ["RUTH sender’s"]
    expect my_words(tab) == ""
    tab.reload()
  }
}

test "teaching beside a friend's dance leaves it as it was, and counts afterward" {
  tab = open_tab("/?dance=kesh&taught=RUTH&{ruth_words}")
  teach(tab, "ruth")
  teach(open_tab("/"), "BREN-dan")
  expect laid(tab).ends_with("er RUTH") and marked_on_sheet(tab) == ["RUTH sender’s"]
  tab.click("Try it with my own words")
  enter(tab, "brendan nor ruth")
  expect prompt(tab) == "ruth doesn’t fit: “ruth” is unstressed, but its step is heavy."
  expect marked_on_sheet(tab) == ["BREN mine"]
}
