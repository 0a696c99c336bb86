import random
import test_tabs { css, open_tab }
import ./helpers { SilentSpeaker, choose, enter, kesh_link, laid, prompt, saved_progress }
import ./speaker { Speaker }

with test_tabs, Speaker = SilentSpeaker {}

test "Undo brings back a finished dance with its medal, and saves it" {
  tab = open_tab("/")
  enter(tab, "butterfly yesterday yodeler rain")
  expect not tab.is_visible("Undo")
  tab.click("Start over")
  expect prompt(tab) == "You’ve started over. That can be undone."
  tab.click("Undo")
  expect laid(tab) == "BUT ter fly YES ter day YO del er RAIN" and not tab.is_visible("Undo")
  expect tab.texts(css(".finale h3, .missed")) == ["Gold medal"]
    and tab.is_focused(css(".finale h3"))
  tab.reload()
  expect laid(tab) == "BUT ter fly YES ter day YO del er RAIN"
  expect tab.texts(css(".finale h3, .missed")) == ["Gold medal"]
}

test "after Undo a hint counts again, so the medal is no better" {
  tab = open_tab("/")
  tab.click("Hint")
  tab.type("Next word", "")
  enter(tab, "butterfly yesterday yodeler rain")
  tab.click("Start over")
  tab.click("Undo")
  expect tab.texts(css(".finale h3, .missed")) == ["Silver medal", "No hints"]
  tab.click("Dances")
  expect tab.attribute(css("dialog li:first-child .rosette"), "data-medal") == "silver"
  tab.click("Close")
  tab.click("Start over")
  expect tab.is_visible("Undo")
  enter(tab, "butterfly")
  expect not tab.is_visible("Undo")
}

test "Undo keeps a word's pronunciation, and goes back to the field" {
  (typed, syllables) = each(("fam-i-ly", "FAM i ly"), ("fam-ily", "FAM ily"))
  tab = open_tab("/")
  enter(tab, typed)
  tab.click("Start over")
  tab.click("Undo")
  expect laid(tab) == syllables and tab.is_focused("Next word")
}

table Meanwhile          | ends_offer: Bool {
  word_laid              | true
  hint                   | true
  other_dance            | true
  link                   | true
  reload                 | true
  word_in_other_tab      | true
  hint_in_other_tab      | true
  word_refused           | false
  same_dance             | false
  other_tab_opened       | false
  other_dance_in_new_tab | false
}

test "Undo is offered until this dance is changed or left" {
  set_time_limit(3m)
  meanwhile = each(Meanwhile.all)
  tab = open_tab("/")
  enter(tab, "otter record")
  tab.click("Start over")
  match meanwhile {
    :word_laid => {
      enter(tab, "oak")
      tab.click("Take back")
    }
    :hint => tab.click("Hint")
    :other_dance => for title in ["Soldier’s Joy", "The Kesh"] { choose(tab, title) }
    :link => {
      tab.visit(kesh_link)
      tab.click("Try it with my own words")
    }
    :reload => tab.reload()
    :word_in_other_tab => {
      other = open_tab("/")
      enter(other, "oak")
      other.click("Take back")
    }
    :hint_in_other_tab => open_tab("/").click("Hint")
    :word_refused => enter(tab, "yurt banana")
    :same_dance => choose(tab, "The Kesh")
    :other_tab_opened => _ = open_tab("/")
    :other_dance_in_new_tab => {
      other = open_tab("/")
      choose(other, "Soldier’s Joy")
      enter(other, "alligator")
    }
  }

  expect laid(tab) == "" and tab.is_visible("Undo") != meanwhile.ends_offer
  if meanwhile.ends_offer { return }
  tab.click("Undo")
  expect laid(tab) == "OT ter re CORD"
}

test "Undo doesn't replace another tab's words, even before this tab has heard of them" {
  tab = open_tab("/")
  enter(tab, "otter record")
  tab.click("Start over")
  tab.store(:local, "progress", saved_progress("kesh", "OAK"), is_heard: false)
  tab.click("Undo")
  tab.reload()
  expect laid(tab) == "OAK"
}

// A few words that often follow each other, with all of their pronunciations.
table Typed | ways: Str {
  calendar  | "CAL en dar"
  dinosaur  | "DI no saur"
  oak       | "OAK"
  otter     | "OT ter"
  radio     | "RA di o"
  record    | "REC ord/re CORD"
}

type Move = type_words | take_back | start_over | undo | reload | watch_friend | switch_tabs

// The brief's rules for The Kesh, on plain text.
fn lay_by_hand(edit words: List<Text>, typed: Typed) {
  if words.last() is some(last) and last.lower_ascii()[last.size - 1] != typed.name[0] { return }
  for way in typed.ways.split('/') {
    said = "{words.join(" ")} {way}"
    stresses = said.words().list().map(part => if part[0] is 'A'..='Z' { "X" } else { "x" })
    if "XxxXxxXxxX".starts_with(stresses.join("")) { return words.push(way) }
  }
}

test "whatever the moves, both tabs show the words that the rules allow" {
  set_time_limit(5m)
  var chance = random.new(each(1..=3))
  var tabs = [open_tab("/"), open_tab("/")], words = List<Text>()

  // What Undo would bring back, in each tab that offers it.
  var erased = Map<Int, List<Text>>()
  for _ in 0..30 {
    tab = tabs[0]
    match Move.all[chance.below(Move.all.size)] {
      :type_words => for _ in 0..6 {
        typed = Typed.all[chance.below(Typed.all.size)]
        if tab.count(css(".finale")) == 0 { enter(tab, typed.name) }
        lay_by_hand(edit words, typed)
      }
      :take_back => if words.pop() is not none { tab.click("Take back") }
      :start_over => if not words.is_empty() {
        tab.click("Start over")
        erased[tab.number] = replace(edit words, [])
      }
      :undo => if erased.get(tab.number) is some(taken) {
        tab.click("Undo")
        words = copy taken
      }
      :reload => {
        tab.reload()
        _ = erased.swap_remove(tab.number)
      }
      :watch_friend => {
        tab.visit(kesh_link)
        tab.click("Try it with my own words")
        _ = erased.swap_remove(tab.number)
      }
      :switch_tabs => tabs.reverse()
    }

    if not words.is_empty() { erased.clear() }
    for shown in tabs {
      expect laid(shown) == words.join(" ") and shown.is_visible("Undo") == erased.has(shown.number)
    }
  }
}
