import random
import test_tabs { css, open_tab }
import ./helpers { SilentSpeaker, choose, enter, laid }
import ./sharing { kesh_link }
import ./speaker { Speaker }

with test_tabs, Speaker = SilentSpeaker {}

test "a tab that was left open doesn't wipe out the words laid in another" {
  (first, second) = (open_tab("/"), open_tab("/"))
  enter(second, "butterfly yesterday")
  first.click("Hint")
  second.reload()
  expect laid(second) == "BUT ter fly YES ter day" and laid(first) == laid(second)
}

test "a hint counts in every tab, until one starts over" {
  (first, second) = (open_tab("/"), open_tab("/"))
  first.click("Hint")
  enter(second, "butterfly yesterday yodeler rain")
  expect second.texts(css(".finale h3, .missed")) == ["Silver medal", "No hints"]
  first.click("Start over")
  enter(second, "butterfly yesterday yodeler rain")
  expect second.texts(css(".finale h3, .missed")) == ["Gold medal"]
}

test "a move on another dance, in another tab, doesn't interrupt this one" {
  (first, second) = (open_tab("/"), open_tab("/"))
  enter(first, "butterfly")
  choose(second, "Soldier’s Joy")
  enter(second, "alligator")
  expect laid(first) == "BUT ter fly" and first.is_enabled("Stop")
}

test "a friend's dance stays on show while the same one is played in another tab" {
  watching = open_tab(kesh_link)
  enter(open_tab("/"), "otter")
  expect laid(watching) == "BUT ter fly YES ter day YO del er RAIN"
  watching.click("Try it with my own words")
  expect laid(watching) == "OT ter"
}

// A few words that often follow each other, with all of their pronunciations.
table Typed | ways: Str {
  calendar  | "CAL en dar"
  dinosaur  | "DI no saur"
  oak       | "OAK"
  otter     | "OT ter"
  radio     | "RA di o"
  record    | "REC ord/re CORD"
}

type Move = type_words | take_back | start_over | reload | watch_friend | switch_tabs

// The brief's rules for The Kesh, on plain text.
fn lay_by_hand(edit words: List<Text>, typed: Typed) {
  if words.last() is some(last) and last.lower_ascii()[last.size - 1] != typed.name[0] { return }
  for way in typed.ways.split('/') {
    said = "{words.join(" ")} {way}"
    stresses = said.words().list().map(part => if part[0] is 'A'..='Z' { "X" } else { "x" })
    if "XxxXxxXxxX".starts_with(stresses.join("")) { return words.push(way) }
  }
}

test "whatever the moves, both tabs show the words that the rules allow" {
  set_time_limit(5m)
  var chance = random.new(each(1..=3))
  var tabs = [open_tab("/"), open_tab("/")], words = List<Text>()
  for _ in 0..30 {
    tab = tabs[0]
    match Move.all[chance.below(Move.all.size)] {
      :type_words => for _ in 0..6 {
        typed = Typed.all[chance.below(Typed.all.size)]
        if tab.count(css(".finale")) == 0 { enter(tab, typed.name) }
        lay_by_hand(edit words, typed)
      }
      :take_back => if words.pop() is not none { tab.click("Take back") }
      :start_over => if not words.is_empty() {
        tab.click("Start over")
        words.clear()
      }
      :reload => tab.reload()
      :watch_friend => {
        tab.visit(kesh_link)
        tab.click("Try it with my own words")
      }
      :switch_tabs => tabs.reverse()
    }

    for shown in tabs { expect laid(shown) == words.join(" ") }
  }
}
