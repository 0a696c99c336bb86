import random
import test_tabs { css, open_tab }
import ./chain { Chain, chain_of }
import ./helpers {
  SilentSpeaker, enter, laid, listed_as_taught, my_words, remove_button, remove_words,
  saved_progress, stops_before, store_taught, teach, texts, waiting,
}
import ./solver { Solver }
import ./speaker { Speaker }
import ./word { word }

with test_tabs, Speaker = SilentSpeaker {}

test "two tabs share what they teach, and teaching doesn't end the offer of Undo" {
  (first, second) = (open_tab("/"), open_tab("/"))
  enter(first, "butterfly")
  first.click("Start over")
  teach(first, "BREN-dan")
  teach(second, "RUTH")
  expect my_words(first) == "BREN-dan RUTH" and my_words(second) == "BREN-dan RUTH"
  first.click("Undo")
  expect laid(first) == "BUT ter fly"
}

test "a tab shows a taught word that another lays, and Undo brings it back" {
  (first, second) = (open_tab("/"), open_tab("/"))
  teach(second, "BREN-dan")
  enter(second, "brendan")
  expect laid(first) == "BREN dan"
  first.click("Start over")
  teach(second, "RUTH")
  first.click("Undo")
  expect laid(second) == "BREN dan"
}

test "teaching neither loses nor repeats a word that this tab hasn't yet heard of" {
  (marked, listed) = each(("BREN-dan", "BREN-dan RUTH"), ("RUTH", "RUTH"))
  tab = open_tab("/")
  store_taught(tab, ["RUTH"], is_heard: false)
  teach(tab, marked)
  expect my_words(tab) == listed
  tab.reload()
  expect my_words(tab) == listed
}

test "another tab's dance isn't cut short at a word that this tab hasn't yet heard of" {
  tab = open_tab("/")
  store_taught(tab, ["BREN-dan"], is_heard: false)
  tab.store(:local, "progress", saved_progress("kesh", "BREN-dan"))
  expect laid(tab) == "BREN dan"
}

test "a word that one tab removes stays removed when another teaches, and after a reload" {
  (first, second) = (open_tab("/"), open_tab("/"))
  teach(first, "BREN-dan RUTH")
  remove_words(second, "RUTH")
  teach(first, "mc-CAR-thy")
  for tab in [first, second] {
    expect my_words(tab) == "BREN-dan mc-CAR-thy"
    tab.reload()
    expect my_words(tab) == "BREN-dan mc-CAR-thy"
  }
}

test "another tab's open list follows, down to the last word, and keeps the focus" {
  (first, second) = (open_tab("/"), open_tab("/"))
  teach(first, "RUTH")
  first.click("My words")
  first.focus(remove_button("RUTH"))
  remove_words(second, "RUTH")
  expect listed_as_taught(first) == "" and first.is_focused(css("dialog #taught"))
}

test "removing undoes nothing that this tab hasn't yet heard of" {
  left = each("", "BREN-dan", "mc-CAR-thy")
  tab = open_tab("/")
  teach(tab, "BREN-dan RUTH")
  tab.click("My words")
  store_taught(tab, texts("{left} {each("", "RUTH")}"), is_heard: false)
  tab.click(remove_button("RUTH"))
  expect listed_as_taught(tab) == left and tab.is_visible("RUTH was removed from My words.")
  tab.reload()
  expect my_words(tab) == left
}

test "a tab that hasn't yet heard of a removal doesn't bring the word back" {
  tab = open_tab("/")
  teach(tab, "BREN-dan RUTH")
  store_taught(tab, ["RUTH"], is_heard: false)
  is_teaching = each(true, false)
  if is_teaching { teach(tab, "eh") } else { enter(tab, "brendan") }
  for _ in 0..2 {
    expect my_words(tab) == (if is_teaching { "eh RUTH" } else { "RUTH" }) and laid(tab) == ""
    tab.reload()
  }
}

test "if a taught word can't be saved, the player is told" {
  tab = open_tab("/")
  tab.set_storage_full(true)
  teach(tab, "BREN-dan")
  expect tab.is_visible("Your changes couldn't be saved on this device.")
}

test "if a removal can't be saved, the player is told" {
  tab = open_tab("/")
  teach(tab, "BREN-dan")
  tab.set_storage_full(true)
  remove_words(tab, "BREN-dan")
  expect tab.is_visible("Your changes couldn't be saved on this device.")
}

// Any two of these that are spelled alike have different beats, and "eh" has one way too many.
const teachable = ["eh", "EH", "E-h", "hah", "HE-he", "EE-e-e", "e-EZ"]

type Move = teach_word | lay_word | take_back | reload | switch_tabs

test "whatever two tabs teach and lay, both list it, and warn just when no words can finish" {
  set_time_limit(5m)
  var chance = random.new(each(1..=3))
  var tabs = [open_tab("/"), open_tab("/")], taught = List<Word>()
  var chain = chain_of("XxxXxxXxxX", "BUT-ter-fly YOKE")
  enter(tabs[0], "butterfly yoke")
  built_in_words = word_list.load()
  for _ in 0..25 {
    tab = tabs[0]
    match Move.all[chance.below(Move.all.size)] {
      :teach_word => {
        new = word(teachable[chance.below(teachable.size)])
        teach(tab, new.marked())
        if not taught.has(new) and taught.count(way => way.spelling == new.spelling) < 2 {
          taught.push(new)
        }
      }
      :lay_word => if taught.first_where(way => chain.accepts(way)) is some(next) {
        enter(tab, next.marked())
        chain.add(next)
      }
      :take_back => if chain.words.size > 2 {
        tab.click("Take back")
        chain.take_back()
      }
      :reload => tab.reload()
      :switch_tabs => tabs.reverse()
    }

    is_dead_end = Solver(built_in_words + taught, chain.steps).finish(chain) is none
    listed = taught.sorted_by(way => way.spelling[..]).map(way => way.marked()).join(" ")
    for shown in tabs {
      expect laid(shown) == chain.marked_words().join(" ").replace("-", " ")
      expect shown.is_visible(css(".dead-end")) == is_dead_end and my_words(shown) == listed
    }
  }
}

type Change =
  | teach_one
  | remove_one
  | lay_one
  | take_one_back
  | take_hint
  | start_over
  | undo
  | reload_tab
  | other_tab

test "whatever two tabs do, both show the player's words as far as they're listed" {
  set_time_limit(5m)
  var chance = random.new(each(1..=4))
  var tabs = [open_tab("/"), open_tab("/")], taught = ["eh", "hah", "HE-he"].map(word)
  teach(tabs[0], "eh hah HE-he")
  enter(tabs[0], "butterfly yoke eh hah")
  built_in_words = word_list.load()

  // `kept` has all that the player has laid and not given up, and `chain` what's on the sheet.
  var chain = chain_of("XxxXxxXxxX", "BUT-ter-fly YOKE eh hah"), kept = copy chain
  var erased = Map<Int, Chain>()

  // Teaching and removing come up most, or the words would be given up before they could return.
  changes = Change.all + List.filled(3, Change.teach_one) + List.filled(3, Change.remove_one)
  for _ in 0..20 {
    tab = tabs[0]
    var words = ["eh", "hah", "HE-he"].map(word)
    chance.shuffle(edit words)
    match changes[chance.below(changes.size)] {
      :teach_one => if words.first_where(way => not taught.has(way)) is some(picked) {
        teach(tab, picked.marked())
        taught.push(picked)
      }
      :remove_one => if words.first_where(way => taught.has(way)) is some(picked) {
        remove_words(tab, picked.marked())
        taught.retain(way => way != picked)
      }
      :lay_one => if taught.first_where(way => chain.accepts(way)) is some(next) {
        enter(tab, next.marked())
        chain.add(next)
        kept = chain
        erased.clear()
      }
      :take_one_back => if not chain.words.is_empty() {
        tab.click("Take back")
        chain.take_back()
        kept = chain
      }
      :take_hint => if tab.is_enabled("Hint") {
        tab.click("Hint")
        erased.clear()
      }
      :start_over => if not kept.words.is_empty() {
        tab.click("Start over")
        erased[tab.number] = replace(edit kept, Chain(chain.steps))
      }
      :undo => if erased.swap_remove(tab.number) is some(taken) {
        tab.click("Undo")
        kept = taken
      }
      :reload_tab => {
        tab.reload()
        _ = erased.swap_remove(tab.number)
      }
      :other_tab => tabs.reverse()
    }

    list = built_in_words + taught
    chain = kept
    while chain.words.any(way => not list.has(way)) { chain.take_back() }
    is_dead_end = Solver(list, chain.steps).finish(chain) is none
    listed = taught.sorted_by(way => way.spelling[..]).map(way => way.marked()).join(" ")
    for shown in tabs {
      expect laid(shown) == chain.marked_words().join(" ").replace("-", " ")
      expect shown.is_visible(css(".dead-end")) == is_dead_end and my_words(shown) == listed
      expect shown.is_visible("Undo") == erased.has(shown.number)
      missing = kept.words.get(chain.words.size)
      expect waiting(shown) == (missing.map(way => stops_before(way.marked())) else "")
    }
  }
}
