import random
import test_tabs { BrowserTab, css, open_blank_tab, open_tab, wait }
import ./chain { Chain, chain_of }
import ./dances { Dance }
import ./helpers {
  SilentSpeaker, choose, enter, kesh_link, laid, listed_as_taught, mark, my_words, remove_button,
  remove_words, saved_progress, stops_before, store_taught, teach, texts, waiting,
}
import ./lexicon { invented }
import ./solver { Solver }
import ./speaker { Speaker }
import ./word { word }

with test_tabs, Speaker = SilentSpeaker {}

test "two tabs share what they teach, and teaching doesn't end the offer of Undo" {
  (first, second) = (open_tab("/"), open_tab("/"))
  enter(first, "butterfly")
  first.click("Start over")
  teach(first, "BREN-dan")
  teach(second, "RUTH")
  expect my_words(first) == "BREN-dan RUTH" and my_words(second) == "BREN-dan RUTH"
  first.click("Undo")
  expect laid(first) == "BUT ter fly"
}

test "a tab shows a taught word that another lays, and Undo brings it back" {
  (first, second) = (open_tab("/"), open_tab("/"))
  teach(second, "BREN-dan")
  enter(second, "brendan")
  expect laid(first) == "BREN dan"
  first.click("Start over")
  teach(second, "RUTH")
  first.click("Undo")
  expect laid(second) == "BREN dan"
}

test "teaching neither loses nor repeats a word that this tab hasn't yet heard of" {
  (marked, listed) = each(("BREN-dan", "BREN-dan RUTH"), ("RUTH", "RUTH"))
  tab = open_tab("/")
  store_taught(tab, ["RUTH"], is_heard: false)
  teach(tab, marked)
  expect my_words(tab) == listed
  tab.reload()
  expect my_words(tab) == listed
}

test "another tab's dance isn't cut short at a word that this tab hasn't yet heard of" {
  tab = open_tab("/")
  store_taught(tab, ["BREN-dan"], is_heard: false)
  tab.store(:local, "progress", saved_progress("kesh", "BREN-dan"))
  expect laid(tab) == "BREN dan"
}

test "a word that one tab removes stays removed when another teaches, and after a reload" {
  (first, second) = (open_tab("/"), open_tab("/"))
  teach(first, "BREN-dan RUTH")
  remove_words(second, "RUTH")
  teach(first, "mc-CAR-thy")
  for tab in [first, second] {
    expect my_words(tab) == "BREN-dan mc-CAR-thy"
    tab.reload()
    expect my_words(tab) == "BREN-dan mc-CAR-thy"
  }
}

test "another tab's open list follows, down to the last word, and keeps the focus" {
  (first, second) = (open_tab("/"), open_tab("/"))
  teach(first, "RUTH")
  first.click("My words")
  first.focus(remove_button("RUTH"))
  remove_words(second, "RUTH")
  expect listed_as_taught(first) == "" and first.is_focused(css("dialog #taught"))
}

test "removing undoes nothing that this tab hasn't yet heard of" {
  left = each("", "BREN-dan", "mc-CAR-thy")
  tab = open_tab("/")
  teach(tab, "BREN-dan RUTH")
  tab.click("My words")
  store_taught(tab, texts("{left} {each("", "RUTH")}"), is_heard: false)
  tab.click(remove_button("RUTH"))
  expect listed_as_taught(tab) == left and tab.is_visible("RUTH was removed from My words.")
  tab.reload()
  expect my_words(tab) == left
}

test "a tab that hasn't yet heard of a removal doesn't bring the word back" {
  tab = open_tab("/")
  teach(tab, "BREN-dan RUTH")
  store_taught(tab, ["RUTH"], is_heard: false)
  is_teaching = each(true, false)
  if is_teaching { teach(tab, "eh") } else { enter(tab, "brendan") }
  for _ in 0..2 {
    expect my_words(tab) == (if is_teaching { "eh RUTH" } else { "RUTH" }) and laid(tab) == ""
    tab.reload()
  }
}

test "with 500 taught, removing one makes room for just one more" {
  set_time_limit(3m)
  tab = open_blank_tab()
  store_taught(tab, invented(500))
  tab.visit("/")
  tab.click("My words")
  tab.click(remove_button("QAA-zo"))
  expect tab.is_visible("Taught so far: 499 of 500")
  for (typed, said) in [
    ("eh", "eh is now in My words."),
    ("ruth", "You’ve taught 500 pronunciations, and there’s no room for more."),
  ] {
    tab.type("Word to teach", typed)
    tab.click("Keep it")
    expect tab.is_visible(said) and tab.count(css(".taught li")) == 500
  }
}

test "with 500 taught, one more is refused, and each par is what it was" {
  set_time_limit(3m)
  tab = open_blank_tab()

  // The first four alone would fill The Kesh, and Soldier’s Joy, in fewer words.
  store_taught(tab, ["A-a-a-A-a-a", "A-a-a-A", "B-b-B-b-B-b", "B-b-B-b-B"] + invented(496))
  tab.visit("/")
  for index, par in [4, 4, 7, 10, 8, 10, 15, 20, 15, 21] {
    choose(tab, Dance.all[index].title)
    expect tab.texts(css(".tally")) == ["0 words · par {par}"]
  }

  tab.click("My words")
  tab.type("Word to teach", "Ruth")
  mark(tab, "RUTH")
  tab.click("Keep it")
  expect tab.is_visible("You’ve taught 500 pronunciations, and there’s no room for more.")
  expect tab.count(css(".taught li")) == 500
}

test "a taught word that fills a homemade routine by itself doesn't change its par" {
  tab = open_tab("/?dance=jig.xxxxxX&words=that.that.that.that.that.THAT")
  tab.click("Try it with my own words")
  before = tab.texts(css(".tally"))
  teach(tab, "la-la-la-la-la-LA")
  tab.reload()
  expect tab.texts(css(".tally")) == before and before != ["0 words · par 2"]
  remove_words(tab, "la-la-la-la-la-LA")
  expect tab.texts(css(".tally")) == before
}

const afresh = "Your taught words couldn’t be read, so My words is starting afresh."
const going_on = "Your taught words couldn’t be read, so you’re going on from what this tab had."

test "taught words that can't be read are set aside, and the player is told on that visit" {
  set_time_limit(3m)
  damaged = each(
    `{"words":["RU`,
    `{}`,
    `{"words":["RUTH","R2D2"]}`,
    `{"words":["RUTH","bren-dan"]}`,
    `{"words":["RUTH","BUTT-er"]}`,
  )

  tab = open_blank_tab()
  tab.store(:local, "taught", damaged)
  if each(false, true) {
    tab.visit(kesh_link)
    expect tab.is_visible(afresh) and tab.stored(:local, "taught") == damaged
    tab.click("Try it with my own words")
  } else {
    tab.visit("/")
  }

  wait(1m)
  expect tab.is_visible(afresh) and tab.count(css(".toast")) == 1 and my_words(tab) == ""
  expect tab.stored(:local, "taught.unread") == damaged
  tab.reload()
  expect tab.count(css(".toast")) == 0
}

test "if progress and taught words are both damaged, each is set aside with its own warning" {
  tab = open_blank_tab()
  tab.store(:local, "progress", "damaged progress")
  tab.store(:local, "taught", "damaged words")
  tab.visit("/")
  expect tab.count(css(".toast")) == 2 and tab.is_visible(afresh)
  expect tab.is_visible("Your saved progress couldn’t be read, so you’re starting afresh.")
  expect tab.stored(:local, "progress.unread") == "damaged progress"
  expect tab.stored(:local, "taught.unread") == "damaged words"
  enter(tab, "otter")
  tab.reload()
  expect laid(tab) == "OT ter" and tab.count(css(".toast")) == 0
}

test "a tab that had read them before they were damaged goes on from what it had, and says so" {
  tab = open_tab("/")
  teach(tab, "BREN-dan")
  tab.store(:local, "taught", "[", is_heard: each(true, false))
  is_teaching = each(true, false)
  if is_teaching { teach(tab, "RUTH") } else { enter(tab, "brendan") }
  expect tab.is_visible(going_on) and tab.stored(:local, "taught.unread") == "["
  tab.reload()
  expect my_words(tab) == if is_teaching { "BREN-dan RUTH" } else { "BREN-dan" }
  expect laid(tab) == if is_teaching { "" } else { "BREN dan" }
}

test "a word can be removed from what a tab had before the saved words were damaged" {
  tab = open_tab("/")
  teach(tab, "BREN-dan RUTH")
  tab.store(:local, "taught", "[", is_heard: each(true, false))
  remove_words(tab, "RUTH")
  expect tab.is_visible(going_on) and tab.stored(:local, "taught.unread") == "["
  tab.reload()
  expect my_words(tab) == "BREN-dan"
}

test "a removed word doesn't come back when the saved words are later damaged" {
  (first, second) = (open_tab("/"), open_tab("/"))
  teach(first, "BREN-dan RUTH")
  remove_words(second, "RUTH")
  first.store(:local, "taught", "[")
  enter(first, "butterfly")
  second.reload()
  expect my_words(first) == "BREN-dan" and my_words(second) == "BREN-dan"
}

test "a dance stops before a word that was lost, in every tab, and keeps its medal" {
  tab = open_tab("/")
  teach(tab, "RUTH")
  enter(tab, "butterfly yesterday yodeler ruth")
  tab.store(:local, "taught", "[")
  other = open_tab("/")
  expect laid(tab) == "BUT ter fly YES ter day YO del er" and laid(other) == laid(tab)
  teach(other, "RUTH")
  expect laid(tab) == "BUT ter fly YES ter day YO del er RUTH" and laid(other) == laid(tab)
  other.click("Dances")
  expect other.attribute(css("dialog li:first-child .rosette"), "data-medal") == "silver"
}

test "if a taught word can't be saved, the player is told" {
  tab = open_tab("/")
  tab.set_storage_full(true)
  teach(tab, "BREN-dan")
  expect tab.is_visible("Your changes couldn't be saved on this device.")
}

test "if a removal can't be saved, the player is told" {
  tab = open_tab("/")
  teach(tab, "BREN-dan")
  tab.set_storage_full(true)
  remove_words(tab, "BREN-dan")
  expect tab.is_visible("Your changes couldn't be saved on this device.")
}

// Any two of these that are spelled alike have different beats, and "eh" has one way too many.
const teachable = ["eh", "EH", "E-h", "hah", "HE-he", "EE-e-e", "e-EZ"]

type Move = teach_word | lay_word | take_back | reload | switch_tabs

test "whatever two tabs teach and lay, both list it, and warn just when no words can finish" {
  set_time_limit(5m)
  var chance = random.new(each(1..=3))
  var tabs = [open_tab("/"), open_tab("/")], taught = List<Word>()
  var chain = chain_of("XxxXxxXxxX", "BUT-ter-fly YOKE")
  enter(tabs[0], "butterfly yoke")
  built_in_words = word_list.load()
  for _ in 0..25 {
    tab = tabs[0]
    match Move.all[chance.below(Move.all.size)] {
      :teach_word => {
        new = word(teachable[chance.below(teachable.size)])
        teach(tab, new.marked())
        if not taught.has(new) and taught.count(way => way.spelling == new.spelling) < 2 {
          taught.push(new)
        }
      }
      :lay_word => if taught.first_where(way => chain.accepts(way)) is some(next) {
        enter(tab, next.marked())
        chain.add(next)
      }
      :take_back => if chain.words.size > 2 {
        tab.click("Take back")
        chain.take_back()
      }
      :reload => tab.reload()
      :switch_tabs => tabs.reverse()
    }

    is_dead_end = Solver(built_in_words + taught, chain.steps).finish(chain) is none
    listed = taught.sorted_by(way => way.spelling[..]).map(way => way.marked()).join(" ")
    for shown in tabs {
      expect laid(shown) == chain.marked_words().join(" ").replace("-", " ")
      expect shown.is_visible(css(".dead-end")) == is_dead_end and my_words(shown) == listed
    }
  }
}

type Change =
  | teach_one
  | remove_one
  | lay_one
  | take_one_back
  | take_hint
  | start_over
  | undo
  | reload_tab
  | other_tab

test "whatever two tabs do, both show the player's words as far as they're listed" {
  set_time_limit(5m)
  var chance = random.new(each(1..=4))
  var tabs = [open_tab("/"), open_tab("/")], taught = ["eh", "hah", "HE-he"].map(word)
  teach(tabs[0], "eh hah HE-he")
  enter(tabs[0], "butterfly yoke eh hah")
  built_in_words = word_list.load()

  // `kept` has all that the player has laid and not given up, and `chain` what's on the sheet.
  var chain = chain_of("XxxXxxXxxX", "BUT-ter-fly YOKE eh hah"), kept = copy chain
  var erased = Map<Int, Chain>()

  // Teaching and removing come up most, or the words would be given up before they could return.
  changes = Change.all + List.filled(3, Change.teach_one) + List.filled(3, Change.remove_one)
  for _ in 0..20 {
    tab = tabs[0]
    var words = ["eh", "hah", "HE-he"].map(word)
    chance.shuffle(edit words)
    match changes[chance.below(changes.size)] {
      :teach_one => if words.first_where(way => not taught.has(way)) is some(picked) {
        teach(tab, picked.marked())
        taught.push(picked)
      }
      :remove_one => if words.first_where(way => taught.has(way)) is some(picked) {
        remove_words(tab, picked.marked())
        taught.retain(way => way != picked)
      }
      :lay_one => if taught.first_where(way => chain.accepts(way)) is some(next) {
        enter(tab, next.marked())
        chain.add(next)
        kept = chain
        erased.clear()
      }
      :take_one_back => if not chain.words.is_empty() {
        tab.click("Take back")
        chain.take_back()
        kept = chain
      }
      :take_hint => if tab.is_enabled("Hint") {
        tab.click("Hint")
        erased.clear()
      }
      :start_over => if not kept.words.is_empty() {
        tab.click("Start over")
        erased[tab.number] = replace(edit kept, Chain(chain.steps))
      }
      :undo => if erased.swap_remove(tab.number) is some(taken) {
        tab.click("Undo")
        kept = taken
      }
      :reload_tab => {
        tab.reload()
        _ = erased.swap_remove(tab.number)
      }
      :other_tab => tabs.reverse()
    }

    list = built_in_words + taught
    chain = kept
    while chain.words.any(way => not list.has(way)) { chain.take_back() }
    is_dead_end = Solver(list, chain.steps).finish(chain) is none
    listed = taught.sorted_by(way => way.spelling[..]).map(way => way.marked()).join(" ")
    for shown in tabs {
      expect laid(shown) == chain.marked_words().join(" ").replace("-", " ")
      expect shown.is_visible(css(".dead-end")) == is_dead_end and my_words(shown) == listed
      expect shown.is_visible("Undo") == erased.has(shown.number)
      missing = kept.words.get(chain.words.size)
      expect waiting(shown) == (missing.map(way => stops_before(way.marked())) else "")
    }
  }
}
