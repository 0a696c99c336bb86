import random
import test_tabs { css, open_tab }
import ./speaker { Speaker }
import ./helpers { SilentSpeaker, chip, choose, enter, laid, marked_on_sheet, prompt, teach }

with test_tabs, Speaker = SilentSpeaker {}

test "words are typed or clicked, and laid a syllable to a step" {
  tab = open_tab("/")
  enter(tab, "Butterfly")
  expect prompt(tab) == "Now a word that starts with Y, with 7 steps to go."
  expect tab.texts(css(".next .syllable")) == ["Y…"] and tab.value("Next word") == ""
  expect tab.count(css(".bar.complete")) == 0
  tab.click(chip("YO-del"))
  tab.click(chip("la-GOON"))
  expect laid(tab) == "BUT ter fly YO del la GOON"
  expect tab.texts(css(".bar.complete")) == ["BUT ter fly YO del la"]
}

test "a word that's refused is explained, and changes nothing" {
  (word, why) = each(
    ("lemon", "LEM-on doesn’t start with Y."),
    ("yahoo", "ya-HOO doesn’t fit: “ya” is unstressed, but its step is heavy."),
    ("yellowhammer", "YEL-low-HAM-mer doesn’t fit: “HAM” is stressed, but its step is light."),
    ("yurt", "“yurt” isn’t in the word list."),
  )

  tab = open_tab("/")
  enter(tab, "butterfly {word}")
  expect prompt(tab) == why
  expect laid(tab) == "BUT ter fly" and tab.value("Next word") == word
}

test "a word may be typed with its accents" {
  tab = open_tab("/")
  enter(tab, "café Éclair")
  expect laid(tab) == "CAF e e CLAIR"
}

test "an everyday word is built in" {
  tab = open_tab("/")
  enter(tab, "mother")
  expect laid(tab) == "MOTH er" and marked_on_sheet(tab) == []
}

test "a word can't overhang the end" {
  tab = open_tab("/")
  enter(tab, "butterfly yesterday yodeler rabbit")
  expect prompt(tab) == "RAB-bit has 2 syllables, and only 1 step is left."
}

test "a typed word is said in whichever way fits" {
  tab = open_tab("/")
  enter(tab, "calendar record")
  expect laid(tab) == "CAL en dar REC ord"
  tab.click("Start over")
  enter(tab, "otter record")
  expect laid(tab) == "OT ter re CORD"
}

test "fifteen and than are stressed as their steps need" {
  (title, words, syllables) = each(
    ("Soldier’s Joy", "leaf fifteen", "LEAF fif TEEN"),
    ("Miss McLeod’s", "fifteen", "FIF TEEN"),
    ("The Kesh", "than", "THAN"),
  )

  tab = open_tab("/")
  choose(tab, title)
  enter(tab, words)
  expect laid(tab) == syllables
}

test "clicking the pronunciation that doesn't fit lays the one that does" {
  tab = open_tab("/")
  enter(tab, "otter")
  tab.click(chip("REC-ord"))
  expect laid(tab) == "OT ter re CORD"
  expect prompt(tab) == "REC-ord doesn’t fit, but it can also be said re-CORD, which does."
}

test "where both pronunciations fit, the player chooses" {
  (marked, syllables) = each(("EV-ery", "EV ery"), ("EV-er-y", "EV er y"))
  tab = open_tab("/")
  tab.click("E")
  tab.click(chip(marked))
  expect laid(tab) == syllables
}

test "where both pronunciations fit, the syllables that are typed choose" {
  (typed, syllables) = each(
    ("FAM-i-ly", "FAM i ly"),
    ("fam i ly", "FAM i ly"),
    ("fam-ily", "FAM ily"),
    ("family", "FAM ily"),
  )

  tab = open_tab("/")
  tab.type("Next word", typed)
  tab.press("enter")
  expect laid(tab) == syllables
}

test "a word is held up against the steps while it's pointed at or typed" {
  tab = open_tab("/")
  expect tab.count(css(".matching, .clashing")) == 0
  tab.hover(chip("AL-li-GA-tor"))
  expect tab.texts(css(".matching")) == ["AL", "li"]
    and tab.texts(css(".clashing")) == ["GA", "tor"]
  tab.hover(css("h1"))
  expect tab.count(css(".matching, .clashing")) == 0
  tab.type("Next word", "dinosaur")
  expect tab.texts(css(".matching")) == ["DI", "no", "saur"] and laid(tab) == ""
}

test "Enter in an empty field lays nothing, until an arrow has chosen a word" {
  tab = open_tab("/")
  tab.click("Z")
  tab.press_in("Next word", "enter")
  expect laid(tab) == ""
  tab.press("down")
  tab.press("enter")
  expect laid(tab) == "ZA ny"
  tab.press("down")
  tab.press("down")
  expect tab.texts(css(".matching, .clashing")) == ["YACHTS", "man"]
}

test "Enter doesn't finish a word, and Down then chooses the first that begins that way" {
  (typed, syllables) = each(("ratt", "RAT tle"), ("cardi", "CAR di gan"))
  tab = open_tab("/")
  enter(tab, typed)
  expect laid(tab) == "" and prompt(tab) == "“{typed}” isn’t in the word list."
  expect tab.value("Next word") == typed and tab.count(css(".matching, .clashing")) == 0
  expect tab.texts(css("[role=option]"))[0] == syllables
  tab.press("down")
  tab.press("enter")
  expect laid(tab) == syllables
}

test "more typing forgets an arrow's choice, even if the list stays as it was" {
  (typed, key, syllables) = each(("ratt", "l", ""), ("rattl", "e", "RAT tle"))
  tab = open_tab("/")
  tab.type("Next word", typed)
  tab.press("down")
  tab.press("down")
  expect tab.texts(css(".matching, .clashing")) == ["RAT", "tle", "snake"]
  tab.press(key)
  expect tab.value("Next word") == typed + key
  tab.press("enter")
  expect laid(tab) == syllables
}

test "the filters narrow the list" {
  tab = open_tab("/")
  tab.click("X")
  expect tab.count(css("[role=option]")) == 3
  tab.click("3")
  expect tab.count(css("[role=option]")) == 1 and tab.is_visible(chip("XY-lo-phone"))
  tab.click("Z")
  expect tab.is_visible(chip("zuc-CHI-ni"))
  tab.click("Only words that fit")
  expect not tab.is_visible(chip("zuc-CHI-ni")) and tab.is_visible(chip("ZO-di-ac"))
}

test "words are taken back one at a time, or all at once" {
  tab = open_tab("/")
  expect tab.is_disabled("Take back") and tab.is_disabled("Start over")
  enter(tab, "butterfly yesterday yodeler")
  tab.click("Take back")
  expect laid(tab) == "BUT ter fly YES ter day"
  tab.click("Start over")
  expect laid(tab) == ""
}

test "a word with the right stresses still clashes if it starts wrongly or overhangs" {
  tab = open_tab("/")
  enter(tab, "butterfly")
  tab.type("Next word", "dinosaur")
  expect tab.texts(css(".clashing")) == ["DI"]
  enter(tab, "yesterday yodeler")
  tab.type("Next word", "rabbit")
  expect tab.texts(css(".clashing")) == ["RAB"]
}

test "Escape clears the field, which then names the letter that's needed" {
  tab = open_tab("/")
  enter(tab, "butterfly lemon")
  tab.press("escape")
  expect tab.value("Next word") == "" and tab.is_visible(chip("YAK"))
  expect tab.attribute("Next word", "placeholder") == "Type a word that starts with Y, or pick one"
}

test "Enter calls no word unlisted when nothing's typed, and the filters leave nothing to pick" {
  tab = open_tab("/")
  tab.click("X")
  tab.click("4+")
  before = prompt(tab)
  tab.press_in("Next word", "down")
  tab.press("enter")
  expect prompt(tab) == before
}

test "whatever the keys and filters, only typing that's no word, with none chosen, is called unlisted" {
  set_time_limit(2m)
  typed = each("", " ", "xy", "xylem", "xyz")
  keys = each("enter", "down enter", "up down enter")
  is_unlisted = typed == "xyz" or (typed == "xy" and keys == "enter")
  tab = open_tab("/")
  tab.click("X")
  tab.click(each("Any", "4+"))
  tab.type("Next word", typed)
  for key in keys.words() { tab.press(key) }
  expect prompt(tab).ends_with("isn’t in the word list.") == is_unlisted
}

// What might be in the field, and the words that are then listed. With nothing typed, they're X's.
table Typing   | text: Str     | listed: Str {
  nothing      | ""            | "XE-bec XY-lem XY-lo-phone"
  start        | "ratt"        | "RAT-tle RAT-tle-snake"
  longer_start | "rattl"       | "RAT-tle RAT-tle-snake"
  whole        | "rattle"      | "RAT-tle RAT-tle-snake"
  only_start   | "rattles"     | "RAT-tle-snake"
  only_whole   | "rattlesnake" | "RAT-tle-snake"
  unlisted     | "rattlex"     | ""
}

type Touch = type_in | down | up | page_down | escape | point_at | enter

test "whatever the keys, the sheet holds up and Enter lays only a word that's typed whole or chosen" {
  set_time_limit(5m)
  var chance = random.new(each(1..=3))
  var typing = Typing.nothing
  var meant: Int? = none
  tab = open_tab("/")
  tab.click("X")
  for _ in 0..80 {
    listed = typing.listed.words().list()
    match Touch.all[chance.below(Touch.all.size)] {
      :type_in => {
        typing = Typing.all[(Int(typing) + 1 + chance.below(Typing.all.size - 1)) % Typing.all.size]
        tab.type("Next word", typing.text)
        meant = if typing is :whole | :only_whole { 0 } else { none }
      }
      :down => if not listed.is_empty() {
        tab.press_in("Next word", "down")
        meant = meant.map(index => (index + 1) % listed.size) else 0
      }
      :up => if not listed.is_empty() {
        tab.press_in("Next word", "up")
        meant = meant.map(index => (index - 1).floor_mod(listed.size)) else 0
      }
      :page_down => {
        tab.press_in("Next word", "pagedown")
        meant = meant.map(_ => listed.size - 1)
      }
      :escape => if typing != :nothing {
        tab.press_in("Next word", "escape")
        (typing, meant) = (Typing.nothing, none)
      }
      :point_at => if listed.last() is some(marked) {
        tab.hover(chip(marked))
        tab.hover(css("h1"))
      }
      :enter => {
        tab.press_in("Next word", "enter")
        if meant is some(index) {
          expect laid(tab) == listed[index].replace("-", " ")
          tab.click("Take back")
          (typing, meant) = (Typing.nothing, none)
        } else if typing != :nothing {
          expect prompt(tab) == "“{typing.text}” isn’t in the word list."
        }
      }
    }

    now_listed = typing.listed.words().list().map(marked => marked.replace("-", " "))
    expect laid(tab) == "" and tab.value("Next word") == typing.text
    expect tab.texts(css("[role=option]")) == now_listed
    expect tab.texts(css(".matching, .clashing")).join(" ")
      == (meant.map(index => now_listed[index]) else "")
  }
}

test "a taught word is marked as mine in the list, and is picked and filtered like any other" {
  tab = open_tab("/")
  teach(tab, "XAN-der xe-NI-a")
  tab.click("X")
  expect tab.texts(css("[role=option]"))
    == ["XAN der mine", "XE bec", "xe NI a mine", "XY lem", "XY lo phone"]
  tab.click("Only words that fit")
  tab.click("2")
  expect tab.texts(css("[role=option]")) == ["XAN der mine", "XE bec", "XY lem"]
  tab.click(chip("XAN-der, mine"))
  expect laid(tab) == "XAN der" and marked_on_sheet(tab) == ["XAN mine"]
}
