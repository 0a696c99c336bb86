// What the page does with saved progress or taught words that can't be read.
import test_tabs { css, open_blank_tab, open_tab, wait }
import ./helpers {
  SilentSpeaker, enter, kesh_link, laid, my_words, remove_words, saved_progress, teach,
}
import ./speaker { Speaker }

with test_tabs, Speaker = SilentSpeaker {}

const progress_afresh = "Your saved progress couldn’t be read, so you’re starting afresh."
const words_afresh = "Your taught words couldn’t be read, so My words is starting afresh."

const progress_going_on =
  "Your saved progress couldn’t be read, so you’re going on from what this tab had."

const words_going_on =
  "Your taught words couldn’t be read, so you’re going on from what this tab had."

test "progress that can't be read is set aside, and the player is told on that visit" {
  tab = open_tab("/")
  enter(tab, "butterfly yesterday yodeler rain")
  damaged = (tab.stored(:local, "progress") else "").replace("gold", "platinum")
  tab.store(:local, "progress", damaged)
  tab.reload()
  expect tab.is_visible(progress_afresh) and laid(tab) == ""
  expect tab.stored(:local, "progress.unread") == damaged
  enter(tab, "otter")
  tab.reload()
  expect laid(tab) == "OT ter" and not tab.is_visible(progress_afresh)
}

type Arrival = plain_visit | by_link | by_broken_link | from_other_tab | unheard

test "however it's found, progress is set aside just if it's unreadable, and the player is told once" {
  set_time_limit(3m)
  good = saved_progress("kesh", "OT-ter", best: "gold")
  cut_short = good.first_bytes(good.size - 13)
  mistyped = saved_progress("spear", "").replace("[]", "7")
  text = each(good, cut_short, mistyped)
  is_unreadable = text != good
  arrival = each(Arrival.all)
  tab = open_blank_tab()
  was_open = arrival is :from_other_tab | :unheard
  if was_open {
    tab.visit("/")
    enter(tab, "otter")
  }

  tab.store(:local, "progress", text, is_heard: arrival != :unheard)
  match arrival {
    :plain_visit => tab.visit("/")
    :by_link => {
      tab.visit(kesh_link)
      expect tab.is_visible(progress_afresh) == is_unreadable
      tab.click("Try it with my own words")
    }
    :by_broken_link => tab.visit("/?dance=waltz")
    :from_other_tab | :unheard => {}
  }

  tab.click("Hint")
  wait(1m)
  expect tab.count(css(".toast"), showing: "couldn’t be read") == if is_unreadable { 1 } else { 0 }
  expect tab.is_visible(if was_open { progress_going_on } else { progress_afresh }) == is_unreadable
  expect laid(tab) == if is_unreadable and not was_open { "" } else { "OT ter" }
  expect tab.stored(:local, "progress.unread") == if is_unreadable { text } else { none }
}

test "taught words that can't be read are set aside, and the player is told on that visit" {
  set_time_limit(3m)
  damaged = each(
    `{"words":["RU`,
    `{}`,
    `{"words":["RUTH","R2D2"]}`,
    `{"words":["RUTH","bren-dan"]}`,
    `{"words":["RUTH","BUTT-er"]}`,
  )

  tab = open_blank_tab()
  tab.store(:local, "taught", damaged)
  if each(false, true) {
    tab.visit(kesh_link)
    expect tab.is_visible(words_afresh) and tab.stored(:local, "taught") == damaged
    tab.click("Try it with my own words")
  } else {
    tab.visit("/")
  }

  wait(1m)
  expect tab.is_visible(words_afresh) and tab.count(css(".toast")) == 1 and my_words(tab) == ""
  expect tab.stored(:local, "taught.unread") == damaged
  tab.reload()
  expect tab.count(css(".toast")) == 0
}

test "if progress and taught words are both damaged, each is set aside with its own warning" {
  tab = open_blank_tab()
  tab.store(:local, "progress", "damaged progress")
  tab.store(:local, "taught", "damaged words")
  tab.visit("/")
  expect tab.count(css(".toast")) == 2
  expect tab.is_visible(progress_afresh) and tab.is_visible(words_afresh)
  expect tab.stored(:local, "progress.unread") == "damaged progress"
  expect tab.stored(:local, "taught.unread") == "damaged words"
  enter(tab, "otter")
  tab.reload()
  expect laid(tab) == "OT ter" and tab.count(css(".toast")) == 0
}

test "a tab that had read the taught words before they were damaged goes on from what it had, and says so" {
  tab = open_tab("/")
  teach(tab, "BREN-dan")
  tab.store(:local, "taught", "[", is_heard: each(true, false))
  is_teaching = each(true, false)
  if is_teaching { teach(tab, "RUTH") } else { enter(tab, "brendan") }
  expect tab.is_visible(words_going_on) and tab.stored(:local, "taught.unread") == "["
  tab.reload()
  expect my_words(tab) == if is_teaching { "BREN-dan RUTH" } else { "BREN-dan" }
  expect laid(tab) == if is_teaching { "" } else { "BREN dan" }
}

test "a word can be removed from what a tab had before the saved words were damaged" {
  tab = open_tab("/")
  teach(tab, "BREN-dan RUTH")
  tab.store(:local, "taught", "[", is_heard: each(true, false))
  remove_words(tab, "RUTH")
  expect tab.is_visible(words_going_on) and tab.stored(:local, "taught.unread") == "["
  tab.reload()
  expect my_words(tab) == "BREN-dan"
}

test "a removed word doesn't come back when the saved words are later damaged" {
  (first, second) = (open_tab("/"), open_tab("/"))
  teach(first, "BREN-dan RUTH")
  remove_words(second, "RUTH")
  first.store(:local, "taught", "[")
  enter(first, "butterfly")
  second.reload()
  expect my_words(first) == "BREN-dan" and my_words(second) == "BREN-dan"
}

test "a dance stops before a word that was lost, in every tab, and keeps its medal" {
  tab = open_tab("/")
  teach(tab, "RUTH")
  enter(tab, "butterfly yesterday yodeler ruth")
  tab.store(:local, "taught", "[")
  other = open_tab("/")
  expect laid(tab) == "BUT ter fly YES ter day YO del er" and laid(other) == laid(tab)
  teach(other, "RUTH")
  expect laid(tab) == "BUT ter fly YES ter day YO del er RUTH" and laid(other) == laid(tab)
  other.click("Dances")
  expect other.attribute(css("dialog li:first-child .rosette"), "data-medal") == "silver"
}
