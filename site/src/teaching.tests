import test_tabs { BrowserTab, css, open_blank_tab, open_tab, wait }
import ./helpers {
  SilentSpeaker, chip, enter, laid, listed_as_taught, mark, marked_on_sheet, my_words, prompt,
  remove_button, remove_words, store_taught, taps, teach,
}
import ./lexicon { invented }
import ./speaker { Speaker }

with test_tabs, Speaker = SilentSpeaker {}

fn said(tab: BrowserTab) -> Text { tab.texts(css("form [role=status]")).join(" ") }

test "My words teaches without laying, lists the words in order, and keeps them" {
  tab = open_tab("/")
  expect my_words(tab) == ""
  teach(tab, "mc-CAR-thy BREN-dan")
  expect laid(tab) == "" and my_words(tab) == "BREN-dan mc-CAR-thy"
  tab.reload()
  expect my_words(tab) == "BREN-dan mc-CAR-thy"
  enter(tab, "brendan")
  expect laid(tab) == "BREN dan"
}

test "a refusal says why, leaves what was entered, and teaches nothing" {
  set_time_limit(2m)
  (typed, marked, why) = each(
    ("R2D2", "R2D2", only_letters),
    ("Brendan", "bren-dan", "A word of two or more syllables needs at least one that’s stressed."),
    (
      "lalalalalalala",
      "LA-la-la-la-la-la-la",
      "That has 7 syllables, and a word can have 6 at most.",
    ),
    (
      "Strengthened",
      "STRENGTHENE-d",
      "“strengthene” has 11 letters, and a syllable can have 10 at most.",
    ),
    ("butter", "BUTT-er", "BUT-ter is already listed, with the same beats."),
    ("address", "AD-DRESS", "“address” has two pronunciations already, AD-dress and ad-DRESS."),
  )

  tab = open_tab("/")
  tab.click("My words")
  tab.type("Word to teach", typed)
  mark(tab, marked)
  tab.click("Keep it")
  expect said(tab) == why and tab.value("Word to teach") == typed
  expect tab.texts(css("dialog .parts strong")).join("-") == marked
  expect tab.count(css(".taught li")) == 0 and tab.stored(:local, "taught") is none
}

const only_letters =
  "A word can have only the letters A to Z. Accents on vowels, ç and ñ are fine too."

test "with no word there's nothing to hear or keep" {
  tab = open_tab("/")
  tab.click("My words")
  tab.click("Keep it")
  expect said(tab) == "Type the word first." and tab.is_disabled("Hear it")
}

test "a name is taught by keyboard alone, and found with either apostrophe" {
  tab = open_tab("/")
  tab.click("My words")
  expect tab.is_focused("Word to teach")
  tab.type("Word to teach", "O’Brien")

  // Enter goes to the first of the five gaps. Then come the syllables, Hear it and Keep it.
  for key in "enter space tab tab tab space tab tab tab space tab tab tab enter".words() {
    tab.press(key)
  }

  expect said(tab) == "o-BRI-en is now in My words."
  expect tab.value("Word to teach") == "" and tab.is_focused("Word to teach")
  tab.press("escape")
  enter(tab, "also O'Brien")
  expect laid(tab) == "AL so o BRI en"
}

test "a word is tapped out before it's kept, until it's changed or the dialog is closed" {
  tab = open_tab("/")
  tab.click("My words")
  tab.type("Word to teach", "McCarthy")
  mark(tab, "mc-CAR-thy")
  tab.click("Hear it")
  wait(300ms)
  expect taps() == "xXx" and tab.texts(css(".lit strong")) == ["CAR"]
  tab.click(each("Stress thy", "Close"))
  expect Speaker.hush.calls.size == 1 and tab.stored(:local, "taught") is none
}

test "keeping a word stops its taps in either dialog, unless it's refused" {
  set_time_limit(2m)
  (marked, is_kept) = each(("mc-CAR-thy", true), ("mc-car-thy", false))
  tab = open_tab("/")
  enter(tab, "mccarthy")
  tab.click(each("Teach it", "My words"))
  tab.type("Word to teach", "McCarthy")
  mark(tab, marked)
  tab.click("Hear it")
  tab.click("Keep it")
  expect Speaker.hush.calls.size == if is_kept { 1 } else { 0 }
}

test "Teach it keeps a word that doesn't fit, which is then laid like any other and saved" {
  tab = open_tab("/")
  enter(tab, "Siobhán")
  expect laid(tab) == ""
  tab.click("Teach it")
  expect tab.value("Word to teach") == "Siobhán"
  mark(tab, "sio-BHAN")
  tab.click("Keep it")
  expect prompt(tab)
    == "sio-BHAN doesn’t fit: “sio” is unstressed, but its step is heavy. It’s kept in My words."
  expect laid(tab) == "" and tab.is_focused("Next word") and not tab.is_visible("Teach it")
  expect my_words(tab) == "sio-BHAN"
  enter(tab, "circus Siobhán")
  for _ in 0..2 {
    expect laid(tab) == "CIR cus sio BHAN" and marked_on_sheet(tab) == ["sio mine"]
    expect my_words(tab) == "sio-BHAN"
    tab.reload()
  }
}

test "Teach it lays a word that fits, and the dancer dances it" {
  tab = open_tab("/")
  enter(tab, "butterfly yesterday yodeler Ruth")
  tab.click("Teach it")
  mark(tab, "RUTH")
  tab.click("Keep it")
  expect laid(tab).ends_with("er RUTH") and tab.count(css("dialog")) == 0
  expect tab.texts(css(".finale h3")) == ["Silver medal"] and tab.is_focused(css(".finale h3"))
  expect taps() == "XxxXxxXxxX".repeat(2) and tab.is_enabled("Stop")
}

test "Teach it is offered for just the typing that isn't a listed word" {
  (typed, is_offered) = each(
    ("", false),
    ("’", false),
    ("Rain", false),
    ("banana", false),
    ("ratt", true),
    ("R2D2", true),
  )
  tab = open_tab("/")
  tab.type("Next word", typed)
  expect tab.is_visible("Teach it") == is_offered
}

test "closing Teach it teaches nothing, and leaves the typing" {
  tab = open_tab("/")
  enter(tab, "bren-dan")
  tab.click("Teach it")
  expect tab.texts(css("dialog .parts strong")) == ["bren", "dan"]
  tab.press("escape")
  expect tab.value("Next word") == "bren-dan"
    and tab.is_focused("Next word")
    and my_words(tab) == ""
}

test "a removed word is gone from My words, the word list and typing, also after a reload" {
  tab = open_tab("/")
  teach(tab, "bren-DAN RUTH")
  tab.click("B")
  expect tab.count(chip("bren-DAN, mine")) == 1
  tab.click("My words")
  tab.click(remove_button("bren-DAN"))
  expect tab.texts(css("#taught [role=status]")) == ["bren-DAN was removed from My words."]
  expect listed_as_taught(tab) == "RUTH" and tab.is_visible("Taught so far: 1 of 500")
  tab.click("Close")
  expect tab.count(chip("bren-DAN, mine")) == 0 and tab.count(chip("bren-DAN")) == 0
  enter(tab, "brendan")
  expect prompt(tab) == "“brendan” isn’t in the word list." and tab.is_visible("Teach it")
  tab.reload()
  expect my_words(tab) == "RUTH"
}

test "removing leaves the word that's being entered, which can then be kept" {
  tab = open_tab("/")
  teach(tab, "bren-DAN")
  tab.click("My words")
  tab.type("Word to teach", "Brendan")
  mark(tab, "BREN-dan")
  tab.click(remove_button("bren-DAN"))
  expect tab.value("Word to teach") == "Brendan"
  tab.click("Keep it")
  expect listed_as_taught(tab) == "BREN-dan"
  tab.click("Close")
  enter(tab, "brendan")
  expect laid(tab) == "BREN dan"
}

test "removing one of a word's two pronunciations leaves the other, and makes room" {
  tab = open_tab("/")
  teach(tab, "RUTH ruth")
  tab.click("My words")
  tab.type("Word to teach", "Ruth")
  mark(tab, "RU-th")
  tab.click("Keep it")
  expect said(tab) == "“ruth” has two pronunciations already, RUTH and ruth."
  expect tab.name_of(remove_button("RUTH")) == "Remove RUTH (heavy)"
  tab.click("Remove ruth (light)")
  expect listed_as_taught(tab) == "RUTH" and said(tab) == ""
  tab.click("Keep it")
  expect listed_as_taught(tab) == "RUTH RU-th" and said(tab) == "RU-th is now in My words."
  remove_words(open_tab("/"), "RU-th")
  expect said(tab) == ""
}

test "removing a built-in word's taught pronunciation leaves the built-in one, which wins gold" {
  tab = open_tab("/")
  teach(tab, "YODE-ler")
  remove_words(tab, "YODE-ler")
  enter(tab, "butterfly yesterday yode-ler rain")
  expect laid(tab) == "BUT ter fly YES ter day YO del er RAIN"
  expect tab.is_visible("Gold medal") and tab.texts(css(".tally")) == ["4 words · par 4"]
}

test "a dead end is back as soon as the word that led out of it is removed" {
  tab = open_tab("/")
  enter(tab, "butterfly yoke")
  teach(tab, "eh")
  expect not tab.is_visible(css(".dead-end")) and tab.is_enabled("Hint")
  remove_words(tab, "eh")
  expect tab.is_visible(css(".dead-end")) and tab.is_visible("Go back 1 word")
  expect tab.is_disabled("Hint") and laid(tab) == "BUT ter fly YOKE"
}

test "the focus goes to the next word's Remove, or else the one before, or else the empty list" {
  tab = open_tab("/")
  teach(tab, "RUTH BREN-dan mc-CAR-thy")
  tab.click("My words")
  tab.press_in(remove_button("mc-CAR-thy"), "enter")
  expect tab.is_focused("Remove RUTH (heavy)")
  tab.press("space")
  expect tab.is_focused("Remove BREN-dan (heavy, light)")
  tab.press("enter")
  expect tab.is_focused(css("dialog #taught")) and tab.is_visible("Taught so far: 0 of 500")
}

test "a removed word can be taught again, which ends the message that it was removed" {
  tab = open_tab("/")
  teach(tab, "RUTH")
  tab.click("My words")
  tab.click(remove_button("RUTH"))
  expect tab.is_visible("RUTH was removed from My words.")
  tab.type("Word to teach", "Ruth")
  mark(tab, "RUTH")
  tab.click("Keep it")
  expect listed_as_taught(tab) == "RUTH" and not tab.is_visible("RUTH was removed from My words.")
}

test "a double click or a held key removes just one word" {
  set_time_limit(2m)
  tab = open_tab("/")
  teach(tab, "BAZ CAZ DAZ")
  tab.click("My words")
  if each(true, false) {
    tab.double_click(remove_button("BAZ"))
  } else {
    tab.focus(remove_button("BAZ"))
    tab.key_down("enter")
    tab.key_repeat("enter")
    tab.key_up("enter")
  }

  expect listed_as_taught(tab) == "CAZ DAZ"
}

test "with 500 taught, one more is refused, and removing one makes room for just one" {
  set_time_limit(3m)
  no_room = "You’ve taught 500 pronunciations, and there’s no room for more."
  tab = open_blank_tab()
  store_taught(tab, invented(500))
  tab.visit("/")
  tab.click("My words")
  tab.type("Word to teach", "Ruth")
  mark(tab, "RUTH")
  tab.click("Keep it")
  expect said(tab) == no_room and tab.count(css(".taught li")) == 500

  tab.click(remove_button("QAA-zo"))
  expect tab.is_visible("Taught so far: 499 of 500")
  for (typed, answer) in [("eh", "eh is now in My words."), ("ruth", no_room)] {
    tab.type("Word to teach", typed)
    tab.click("Keep it")
    expect said(tab) == answer and tab.count(css(".taught li")) == 500
  }
}
