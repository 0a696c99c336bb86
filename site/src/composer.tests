import test_tabs { BrowserTab, css, open_tab, wait }
import ./helpers { SilentSpeaker, choose, enter, kesh_link, laid, steps_in, teach }
import ./speaker { Speaker }

with test_tabs, Speaker = SilentSpeaker {}

fn verdict(tab: BrowserTab) -> Text { tab.texts(css("dialog [role=status]")).join("") }

test "a homemade routine is filled like any other, and stays in the list" {
  tab = open_tab("/")
  tab.click("Make your own")
  tab.click("Reel")
  tab.click("Bar 1, beat 3: heavy")
  tab.click("Bar 2, beat 8: light")
  tab.click("Fill it with words")
  expect tab.texts(css("#dance-title, .facts")) == ["A Homemade Reel", "Reel · 2 bars"]
  expect steps_in(tab, 1) == "XxxxXxXx" and steps_in(tab, 2) == "XxXxXxX"
  enter(tab, "butter")
  tab.reload()
  choose(tab, "The Kesh")
  choose(tab, "A Homemade Reel")
  expect laid(tab) == "BUT ter" and steps_in(tab, 1) == "XxxxXxXx"
}

test "it says how few words could fill the steps" {
  tab = open_tab("/")
  tab.click("Make your own")

  // No listed word fits more than five of these twelve steps.
  expect verdict(tab) == "These steps can be filled in as few as 3 words."
  tab.click("Bar 2, beat 2: light")
  tab.click("Bar 2, beat 3: light")
  tab.click("Bar 2, beat 4: heavy")
  for beat in 4..=6 { tab.click("Bar 2, beat {beat}: light") }

  // "abracadabra again" fills the seven that are left.
  expect verdict(tab) == "These steps can be filled in as few as 2 words."
}

test "beside a friend's dance, it counts the player's taught words and not the friend's" {
  long = "A-la-la-A-la-la"
  their_link = "/?dance=jig.XxxXxx&taught={long}&words={long}"
  (mine, link, fewest) = each((long, Text(kesh_link), 2), ("RUTH", their_link, 3))
  tab = open_tab("/")
  teach(tab, mine)
  tab.visit(link)
  expect tab.is_visible("Watch it")
  tab.click("Make your own")
  expect verdict(tab) == "These steps can be filled in as few as {fewest} words."
}

test "closing the dialog stops its steps, and keeps the draft" {
  tab = open_tab("/")
  tab.click("Make your own")
  tab.click("Bar 1, beat 2: light")
  tab.click("Hear it")
  wait(500ms)
  expect tab.name_of(css(".pad.lit")) == "Bar 1, beat 3: light"
  expect tab.count(css(".sheet .sounding")) == 0
  tab.press("escape")
  expect tab.is_disabled("Stop") and tab.texts(css("#dance-title")) == ["The Kesh"]
  tab.click("Make your own")
  expect tab.is_visible("Bar 1, beat 2: hold")
}

test "a routine that's half made outlasts a reload" {
  tab = open_tab("/")
  tab.click("Make your own")
  tab.click("Reel")
  tab.click("8 bars")
  tab.click("Bar 7, beat 2: light")
  tab.reload()
  tab.click("Make your own")
  expect tab.count(css(".pad")) == 64 and tab.is_visible("Bar 7, beat 2: hold")
}

test "a saved draft that isn't a routine is set aside" {
  tab = open_tab("/")
  tab.click("Make your own")
  tab.click("8 bars")
  good = tab.stored(:local, "draft") else panic("it wasn't saved")
  (part, damaged) = each(
    (`"jig":["heavy"`, `"jig":["hold"`),
    (`"jig":["heavy","light","light",`, `"jig":[`),
    (`"bars":8`, `"bars":9`),
  )

  tab.store(:local, "draft", good.replace(part, damaged))
  tab.reload()
  tab.click("Make your own")
  expect tab.count(css(".pad")) == 12 and tab.is_visible("Bar 1, beat 1: heavy")
}

test "a saved draft that can't be read is set aside, and the dialog says so until it's changed" {
  notice = "The steps that you were making up couldn’t be read, so you’re starting afresh."
  damaged = each("[", `{"meter":"waltz"}`)
  tab = open_tab("/")
  tab.store(:local, "draft", damaged)
  tab.reload()
  tab.click("Make your own")
  expect tab.is_visible(notice)
  tab.click("Reel")
  expect not tab.is_visible(notice) and tab.stored(:local, "draft.unread") == damaged
}
