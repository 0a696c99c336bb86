import random
import test_tabs { BrowserTab, css, open_blank_tab, open_tab, wait }
import ./chain { Chain, chain_of }
import ./dances { Dance }
import ./helpers {
  SilentSpeaker, choose, enter, kesh_link, laid, last_played, listed_as_taught, mark, my_words,
  prompt, remove_button, remove_words, saved_progress, stops_before, store_taught, taps, teach,
  teach_it, texts, waiting,
}
import ./lexicon { invented }
import ./solver { Solver }
import ./speaker { Speaker }
import ./word { word }

with test_tabs, Speaker = SilentSpeaker {}

test "two tabs share what they teach, and teaching doesn't end the offer of Undo" {
  (first, second) = (open_tab("/"), open_tab("/"))
  enter(first, "butterfly")
  first.click("Start over")
  teach(first, "BREN-dan")
  teach(second, "RUTH")
  expect my_words(first) == "BREN-dan RUTH" and my_words(second) == "BREN-dan RUTH"
  first.click("Undo")
  expect laid(first) == "BUT ter fly"
}

test "a tab shows a taught word that another lays, and Undo brings it back" {
  (first, second) = (open_tab("/"), open_tab("/"))
  teach(second, "BREN-dan")
  enter(second, "brendan")
  expect laid(first) == "BREN dan"
  first.click("Start over")
  teach(second, "RUTH")
  first.click("Undo")
  expect laid(second) == "BREN dan"
}

test "teaching neither loses nor repeats a word that this tab hasn't yet heard of" {
  (marked, listed) = each(("BREN-dan", "BREN-dan RUTH"), ("RUTH", "RUTH"))
  tab = open_tab("/")
  store_taught(tab, ["RUTH"], is_heard: false)
  teach(tab, marked)
  expect my_words(tab) == listed
  tab.reload()
  expect my_words(tab) == listed
}

test "another tab's dance isn't cut short at a word that this tab hasn't yet heard of" {
  tab = open_tab("/")
  store_taught(tab, ["BREN-dan"], is_heard: false)
  tab.store(:local, "progress", saved_progress("kesh", "BREN-dan"))
  expect laid(tab) == "BREN dan"
}

test "a word that one tab removes stays removed when another teaches, and after a reload" {
  (first, second) = (open_tab("/"), open_tab("/"))
  teach(first, "BREN-dan RUTH")
  remove_words(second, "RUTH")
  teach(first, "mc-CAR-thy")
  for tab in [first, second] {
    expect my_words(tab) == "BREN-dan mc-CAR-thy"
    tab.reload()
    expect my_words(tab) == "BREN-dan mc-CAR-thy"
  }
}

test "another tab's open list follows, down to the last word, and keeps the focus" {
  (first, second) = (open_tab("/"), open_tab("/"))
  teach(first, "RUTH")
  first.click("My words")
  first.focus(remove_button("RUTH"))
  remove_words(second, "RUTH")
  expect listed_as_taught(first) == "" and first.is_focused(css("dialog #taught"))
}

test "removing undoes nothing that this tab hasn't yet heard of" {
  left = each("", "BREN-dan", "mc-CAR-thy")
  tab = open_tab("/")
  teach(tab, "BREN-dan RUTH")
  tab.click("My words")
  store_taught(tab, texts("{left} {each("", "RUTH")}"), is_heard: false)
  tab.click(remove_button("RUTH"))
  expect listed_as_taught(tab) == left and tab.is_visible("RUTH was removed from My words.")
  tab.reload()
  expect my_words(tab) == left
}

test "a tab that hasn't yet heard of a removal doesn't bring the word back" {
  tab = open_tab("/")
  teach(tab, "BREN-dan RUTH")
  store_taught(tab, ["RUTH"], is_heard: false)
  is_teaching = each(true, false)
  if is_teaching { teach(tab, "eh") } else { enter(tab, "brendan") }
  for _ in 0..2 {
    expect my_words(tab) == (if is_teaching { "eh RUTH" } else { "RUTH" }) and laid(tab) == ""
    tab.reload()
  }
}

const before_ruth = "BUT ter fly YES ter day YO del er"

test "a dance stops before a removed word, says so in every tab, and keeps its medal" {
  set_time_limit(2m)
  (tab, other) = (open_tab("/"), open_tab("/"))
  teach(tab, "RUTH")
  enter(tab, "butterfly yesterday yodeler ruth")
  tab.click("My words")
  tab.click(remove_button("RUTH"))
  expect tab.is_visible(
    "RUTH was removed from My words. It was laid in 1 dance, which now stops before it."
  )

  expect tab.is_focused(css("dialog #taught")) and tab.is_disabled("Stop")
  tab.click("Close")
  for _ in 0..2 {
    for shown in [tab, other] {
      expect laid(shown) == before_ruth and waiting(shown) == stops_before("RUTH")
    }

    tab.reload()
  }

  tab.click("Dances")
  expect tab.attribute(css("dialog li:first-child .rosette"), "data-medal") == "silver"
  enter(other, "rain")
  expect other.is_visible("Gold medal") and prompt(other) == "Every step has its syllable."
}

test "dances that a removal cut short come back whole, unless they've been changed since" {
  set_time_limit(2m)
  tab = open_tab("/")
  teach(tab, "RUTH")
  enter(tab, "ruth his")
  kesh = laid(tab)
  choose(tab, "Soldier’s Joy")
  enter(tab, "ruth hotel")
  expect kesh == "RUTH his" and laid(tab) == "RUTH ho TEL"
  tab.click("My words")
  tab.click(remove_button("RUTH"))
  expect tab.has_text(css(".removal"), "It was laid in 2 dances, which now stop before it.")
  tab.click("Close")
  enter(tab, "alligator")
  choose(tab, "The Kesh")
  expect laid(tab) == "" and waiting(tab) == stops_before("RUTH") and prompt(tab) == ""
  teach(tab, "RUTH")
  expect laid(tab) == kesh and prompt(tab).starts_with("Now a word")
  choose(tab, "Soldier’s Joy")
  expect laid(tab) == "AL li GA tor"
}

test "when one tab gets back a word that was removed and taught again, the others follow" {
  set_time_limit(2m)
  (tab, other) = (open_tab("/"), open_tab("/"))
  teach(tab, "RUTH")
  enter(tab, "butterfly yesterday yodeler ruth")
  remove_words(tab, "RUTH")
  if each(false, true) { teach(tab, "RUTH") } else { teach_it(tab, "RUTH") }
  expect laid(tab) == "{before_ruth} RUTH" and laid(other) == laid(tab)
}

const kennedy_dance = "KEN ne dy YES ter day YO del er RAIN"
const yarborough_dance = "BUT ter fly YAR bor ough HOL i day YOKE"

test "Teach it brings back the words that waited for a removed one, and lays nothing more" {
  set_time_limit(2m)
  tab = open_tab("/")
  teach(tab, "KEN-ne-dy")
  enter(tab, "kennedy yesterday yodeler rain")
  remove_words(tab, "KEN-ne-dy")
  expect laid(tab) == "" and waiting(tab) == stops_before("KEN-ne-dy")
  teach_it(tab, "KEN-ne-dy")
  for _ in 0..2 {
    expect laid(tab) == kennedy_dance and tab.is_visible("Silver medal")
    expect prompt(tab) == "Every step has its syllable." and waiting(tab) == ""
    tab.reload()
  }
}

test "words wait through a hint, a refusal, Start over with Undo and a reload, until one is laid" {
  set_time_limit(2m)
  lays_another = each(false, true)
  tab = open_tab("/")
  teach(tab, "YAR-bor-ough")
  enter(tab, "butterfly yarborough holiday yoke")
  remove_words(tab, "YAR-bor-ough")
  tab.click("Hint")
  enter(tab, "rain")
  expect prompt(tab) == "RAIN doesn’t start with Y."
  tab.click("Start over")
  tab.click("Undo")
  tab.reload()
  expect laid(tab) == "BUT ter fly" and waiting(tab) == stops_before("YAR-bor-ough")
  if lays_another { enter(tab, "yesterday") }
  teach(tab, "YAR-bor-ough")
  for _ in 0..2 {
    expect laid(tab) == if lays_another { "BUT ter fly YES ter day" } else { yarborough_dance }
    expect tab.texts(css(".missed")).has("No hints") != lays_another
    tab.reload()
  }
}

test "waiting words come back in every tab, as far as they're listed" {
  set_time_limit(2m)
  first = open_tab("/")
  teach(first, "KEN-ne-dy RUTH")
  enter(first, "kennedy yesterday yodeler ruth")
  remove_words(first, "KEN-ne-dy RUTH")
  second = open_tab("/")
  teach(second, "KEN-ne-dy")
  for tab in [first, second] {
    expect laid(tab) == "KEN ne dy YES ter day YO del er" and waiting(tab) == stops_before("RUTH")
  }

  teach(first, "RUTH")
  for tab in [first, second] { expect laid(tab) == "KEN ne dy YES ter day YO del er RUTH" }
}

test "Teach it says that words are waiting, since it covers the sheet and may lay another" {
  tab = open_tab("/")
  teach(tab, "KEN-ne-dy")
  enter(tab, "kennedy yesterday")
  remove_words(tab, "KEN-ne-dy")
  enter(tab, "kennedy")
  tab.click("Teach it")
  expect tab.texts(css("dialog .waiting")) == [stops_before("KEN-ne-dy")]
}

test "Teach it lays no word that's waiting further on, which would give up the others" {
  set_time_limit(2m)
  tab = open_tab("/")
  teach(tab, "KEN-ne-dy RUTH")
  enter(tab, "kennedy yesterday yodeler ruth")
  remove_words(tab, "KEN-ne-dy RUTH")
  teach_it(tab, "RUTH")
  expect laid(tab) == "" and prompt(tab) == "RUTH is now in My words." and my_words(tab) == "RUTH"
  remove_words(tab, "RUTH")
  expect prompt(tab) == ""
  teach_it(tab, "RUTH")
  teach_it(tab, "KEN-ne-dy")
  expect laid(tab) == "KEN ne dy YES ter day YO del er RUTH"
}

test "a word that's laid, even by Teach it, or Take back or Start over gives up the waiting words" {
  set_time_limit(2m)
  (move, left) = each(("Teach it", "BUT ter fly YURT"), ("Take back", ""), ("Start over", ""))
  tab = open_tab("/")
  teach(tab, "YAR-bor-ough")
  enter(tab, "butterfly yarborough holiday yoke")
  remove_words(tab, "YAR-bor-ough")
  if move == "Teach it" { teach_it(tab, "YURT") } else { tab.click(move) }
  teach(tab, "YAR-bor-ough")
  for _ in 0..2 {
    expect laid(tab) == left
    tab.reload()
  }
}

test "Go back gives up the waiting words too" {
  set_time_limit(2m)
  tab = open_tab("/")
  teach(tab, "eh")
  enter(tab, "butterfly yoke eh horizon")
  expect laid(tab) == "BUT ter fly YOKE eh ho RI zon"
  remove_words(tab, "eh")
  expect laid(tab) == "BUT ter fly YOKE" and tab.is_visible(css(".dead-end"))
  expect waiting(tab) == stops_before("eh")
  tab.click("Go back 1 word")
  expect waiting(tab) == ""
  teach(tab, "eh")
  tab.reload()
  expect laid(tab) == "BUT ter fly"
}

test "another marking of a removed word gives up the waiting words only if it's laid" {
  set_time_limit(2m)
  (marked, fits) = each(("ken-NE-dy", false), ("KENN-edy", true))
  tab = open_tab("/")
  teach(tab, "KEN-ne-dy")
  enter(tab, "kennedy yesterday")
  remove_words(tab, "KEN-ne-dy")
  teach_it(tab, marked)
  if fits {
    expect laid(tab) == "KENN edy" and waiting(tab) == ""
  } else {
    expect laid(tab) == "" and waiting(tab) == stops_before("KEN-ne-dy")
    expect prompt(tab)
      == "ken-NE-dy doesn’t fit: “ken” is unstressed, but its step is heavy. It’s kept in My words."
  }

  expect my_words(tab) == marked
  teach(tab, "KEN-ne-dy")
  expect my_words(tab) == "{marked} KEN-ne-dy"
  expect laid(tab) == if fits { "KENN edy" } else { "KEN ne dy YES ter day" }
}

test "waiting words aren't counted, lit or danced, and coming back starts no dance" {
  set_time_limit(2m)
  tab = open_tab("/")
  teach(tab, "YAR-bor-ough")
  enter(tab, "butterfly yarborough holiday yoke")
  remove_words(tab, "YAR-bor-ough")
  expect tab.texts(css(".tally")) == ["1 word · par 4"] and tab.count(css(".lamp.lit")) == 0
  tab.click("Dance my words")
  expect taps() == "Xxx" and last_played().size == 3 and tab.is_enabled("Stop")
  teach(tab, "YAR-bor-ough")
  expect tab.texts(css(".tally, .finale h3")) == ["4 words · par 4", "Silver medal"]
  expect tab.count(css(".lamp.lit")) == 2 and tab.is_disabled("Stop")
}

test "a homemade routine's words wait like any others, and Make your own counts only listed ones" {
  set_time_limit(2m)
  tab = open_tab("/")
  teach(tab, "A-la-la-A-la-la")
  tab.click("Make your own")
  expect tab.is_visible("These steps can be filled in as few as 2 words.")
  tab.click("Fill it with words")
  expect tab.texts(css(".tally")) == ["0 words · par 4"]
  enter(tab, "alalaalala alalaalala")
  expect tab.is_visible("Silver medal") and tab.texts(css(".finale button")) == ["Copy a link"]

  tab.click("My words")
  tab.click(remove_button("A-la-la-A-la-la"))
  expect tab.has_text(css(".removal"), "It was laid in 1 dance, which now stops before it.")
  tab.click("Close")
  expect laid(tab) == "" and tab.is_disabled("Take back") and tab.is_enabled("Start over")
  tab.click("Make your own")
  expect tab.is_visible("These steps can be filled in as few as 3 words.")
  tab.click("Close")
  teach(tab, "A-la-la-A-la-la")
  expect laid(tab) == "A la la A la la A la la A la la"
}

test "words that an earlier version left after a removed one are waiting too" {
  tab = open_blank_tab()

  // This is just as that version wrote it, with a field that's gone.
  tab.store(:local, "progress", `{"attempts":{"kesh":{"words":["RUTH","his"]}},"nudges":3}`)
  tab.visit("/")
  tab.click("Hint")
  teach(tab, "RUTH")
  expect laid(tab) == "RUTH his" and tab.count(css(".toast")) == 0
}

test "Undo outlasts a removal, and stops before the removed word with the rest waiting" {
  set_time_limit(2m)
  tab = open_tab("/")
  teach(tab, "YAR-bor-ough")
  enter(tab, "butterfly yarborough holiday yoke")
  tab.click("Start over")
  remove_words(if each(false, true) { open_tab("/") } else { tab }, "YAR-bor-ough")
  expect tab.is_visible("Undo")
  tab.click("Undo")
  expect laid(tab) == "BUT ter fly" and waiting(tab) == stops_before("YAR-bor-ough")
  teach(tab, "YAR-bor-ough")
  expect laid(tab) == yarborough_dance
}

test "removing leaves the offer of Undo, which brings back no removed word" {
  set_time_limit(2m)
  removed = each("BREN-dan", "RUTH")
  tab = open_tab("/")
  teach(tab, "BREN-dan RUTH")
  enter(tab, "brendan")
  tab.click("Start over")
  remove_words(if each(false, true) { tab } else { open_tab("/") }, removed)
  tab.click("Undo")
  expect laid(tab) == if removed == "RUTH" { "BREN dan" } else { "" }
}

test "with 500 taught, removing one makes room for just one more" {
  set_time_limit(3m)
  tab = open_blank_tab()
  store_taught(tab, invented(500))
  tab.visit("/")
  tab.click("My words")
  tab.click(remove_button("QAA-zo"))
  expect tab.is_visible("Taught so far: 499 of 500")
  for (typed, said) in [
    ("eh", "eh is now in My words."),
    ("ruth", "You’ve taught 500 pronunciations, and there’s no room for more."),
  ] {
    tab.type("Word to teach", typed)
    tab.click("Keep it")
    expect tab.is_visible(said) and tab.count(css(".taught li")) == 500
  }
}

test "with 500 taught, one more is refused, and each par is what it was" {
  set_time_limit(3m)
  tab = open_blank_tab()

  // The first four alone would fill The Kesh, and Soldier’s Joy, in fewer words.
  store_taught(tab, ["A-a-a-A-a-a", "A-a-a-A", "B-b-B-b-B-b", "B-b-B-b-B"] + invented(496))
  tab.visit("/")
  for index, par in [4, 4, 7, 10, 8, 10, 15, 20, 15, 21] {
    choose(tab, Dance.all[index].title)
    expect tab.texts(css(".tally")) == ["0 words · par {par}"]
  }

  tab.click("My words")
  tab.type("Word to teach", "Ruth")
  mark(tab, "RUTH")
  tab.click("Keep it")
  expect tab.is_visible("You’ve taught 500 pronunciations, and there’s no room for more.")
  expect tab.count(css(".taught li")) == 500
}

test "a taught word that fills a homemade routine by itself doesn't change its par" {
  tab = open_tab("/?dance=jig.xxxxxX&words=that.that.that.that.that.THAT")
  tab.click("Try it with my own words")
  before = tab.texts(css(".tally"))
  teach(tab, "la-la-la-la-la-LA")
  tab.reload()
  expect tab.texts(css(".tally")) == before and before != ["0 words · par 2"]
  remove_words(tab, "la-la-la-la-la-LA")
  expect tab.texts(css(".tally")) == before
}

const afresh = "Your taught words couldn’t be read, so My words is starting afresh."
const going_on = "Your taught words couldn’t be read, so you’re going on from what this tab had."

test "taught words that can't be read are set aside, and the player is told on that visit" {
  set_time_limit(3m)
  damaged = each(
    `{"words":["RU`,
    `{}`,
    `{"words":["RUTH","R2D2"]}`,
    `{"words":["RUTH","bren-dan"]}`,
    `{"words":["RUTH","BUTT-er"]}`,
  )

  tab = open_blank_tab()
  tab.store(:local, "taught", damaged)
  if each(false, true) {
    tab.visit(kesh_link)
    expect tab.is_visible(afresh) and tab.stored(:local, "taught") == damaged
    tab.click("Try it with my own words")
  } else {
    tab.visit("/")
  }

  wait(1m)
  expect tab.is_visible(afresh) and tab.count(css(".toast")) == 1 and my_words(tab) == ""
  expect tab.stored(:local, "taught.unread") == damaged
  tab.reload()
  expect tab.count(css(".toast")) == 0
}

test "if progress and taught words are both damaged, each is set aside with its own warning" {
  tab = open_blank_tab()
  tab.store(:local, "progress", "damaged progress")
  tab.store(:local, "taught", "damaged words")
  tab.visit("/")
  expect tab.count(css(".toast")) == 2 and tab.is_visible(afresh)
  expect tab.is_visible("Your saved progress couldn’t be read, so you’re starting afresh.")
  expect tab.stored(:local, "progress.unread") == "damaged progress"
  expect tab.stored(:local, "taught.unread") == "damaged words"
  enter(tab, "otter")
  tab.reload()
  expect laid(tab) == "OT ter" and tab.count(css(".toast")) == 0
}

test "a tab that had read them before they were damaged goes on from what it had, and says so" {
  tab = open_tab("/")
  teach(tab, "BREN-dan")
  tab.store(:local, "taught", "[", is_heard: each(true, false))
  is_teaching = each(true, false)
  if is_teaching { teach(tab, "RUTH") } else { enter(tab, "brendan") }
  expect tab.is_visible(going_on) and tab.stored(:local, "taught.unread") == "["
  tab.reload()
  expect my_words(tab) == if is_teaching { "BREN-dan RUTH" } else { "BREN-dan" }
  expect laid(tab) == if is_teaching { "" } else { "BREN dan" }
}

test "a word can be removed from what a tab had before the saved words were damaged" {
  tab = open_tab("/")
  teach(tab, "BREN-dan RUTH")
  tab.store(:local, "taught", "[", is_heard: each(true, false))
  remove_words(tab, "RUTH")
  expect tab.is_visible(going_on) and tab.stored(:local, "taught.unread") == "["
  tab.reload()
  expect my_words(tab) == "BREN-dan"
}

test "a removed word doesn't come back when the saved words are later damaged" {
  (first, second) = (open_tab("/"), open_tab("/"))
  teach(first, "BREN-dan RUTH")
  remove_words(second, "RUTH")
  first.store(:local, "taught", "[")
  enter(first, "butterfly")
  second.reload()
  expect my_words(first) == "BREN-dan" and my_words(second) == "BREN-dan"
}

test "a dance stops before a word that was lost, in every tab, and keeps its medal" {
  tab = open_tab("/")
  teach(tab, "RUTH")
  enter(tab, "butterfly yesterday yodeler ruth")
  tab.store(:local, "taught", "[")
  other = open_tab("/")
  expect laid(tab) == "BUT ter fly YES ter day YO del er" and laid(other) == laid(tab)
  teach(other, "RUTH")
  expect laid(tab) == "BUT ter fly YES ter day YO del er RUTH" and laid(other) == laid(tab)
  other.click("Dances")
  expect other.attribute(css("dialog li:first-child .rosette"), "data-medal") == "silver"
}

test "if a taught word can't be saved, the player is told" {
  tab = open_tab("/")
  tab.set_storage_full(true)
  teach(tab, "BREN-dan")
  expect tab.is_visible("Your changes couldn't be saved on this device.")
}

test "if a removal can't be saved, the player is told" {
  tab = open_tab("/")
  teach(tab, "BREN-dan")
  tab.set_storage_full(true)
  remove_words(tab, "BREN-dan")
  expect tab.is_visible("Your changes couldn't be saved on this device.")
}

// Any two of these that are spelled alike have different beats, and "eh" has one way too many.
const teachable = ["eh", "EH", "E-h", "hah", "HE-he", "EE-e-e", "e-EZ"]

type Move = teach_word | lay_word | take_back | reload | switch_tabs

test "whatever two tabs teach and lay, both list it, and warn just when no words can finish" {
  set_time_limit(5m)
  var chance = random.new(each(1..=3))
  var tabs = [open_tab("/"), open_tab("/")], taught = List<Word>()
  var chain = chain_of("XxxXxxXxxX", "BUT-ter-fly YOKE")
  enter(tabs[0], "butterfly yoke")
  built_in_words = word_list.load()
  for _ in 0..25 {
    tab = tabs[0]
    match Move.all[chance.below(Move.all.size)] {
      :teach_word => {
        new = word(teachable[chance.below(teachable.size)])
        teach(tab, new.marked())
        if not taught.has(new) and taught.count(way => way.spelling == new.spelling) < 2 {
          taught.push(new)
        }
      }
      :lay_word => if taught.first_where(way => chain.accepts(way)) is some(next) {
        enter(tab, next.marked())
        chain.add(next)
      }
      :take_back => if chain.words.size > 2 {
        tab.click("Take back")
        chain.take_back()
      }
      :reload => tab.reload()
      :switch_tabs => tabs.reverse()
    }

    is_dead_end = Solver(built_in_words + taught, chain.steps).finish(chain) is none
    listed = taught.sorted_by(way => way.spelling[..]).map(way => way.marked()).join(" ")
    for shown in tabs {
      expect laid(shown) == chain.marked_words().join(" ").replace("-", " ")
      expect shown.is_visible(css(".dead-end")) == is_dead_end and my_words(shown) == listed
    }
  }
}

type Change =
  | teach_one
  | remove_one
  | lay_one
  | take_one_back
  | take_hint
  | start_over
  | undo
  | reload_tab
  | other_tab

test "whatever two tabs do, both show the player's words as far as they're listed" {
  set_time_limit(5m)
  var chance = random.new(each(1..=4))
  var tabs = [open_tab("/"), open_tab("/")], taught = ["eh", "hah", "HE-he"].map(word)
  teach(tabs[0], "eh hah HE-he")
  enter(tabs[0], "butterfly yoke eh hah")
  built_in_words = word_list.load()

  // `kept` has all that the player has laid and not given up, and `chain` what's on the sheet.
  var chain = chain_of("XxxXxxXxxX", "BUT-ter-fly YOKE eh hah"), kept = copy chain
  var erased = Map<Int, Chain>()

  // Teaching and removing come up most, or the words would be given up before they could return.
  changes = Change.all + List.filled(3, Change.teach_one) + List.filled(3, Change.remove_one)
  for _ in 0..20 {
    tab = tabs[0]
    var words = ["eh", "hah", "HE-he"].map(word)
    chance.shuffle(edit words)
    match changes[chance.below(changes.size)] {
      :teach_one => if words.first_where(way => not taught.has(way)) is some(picked) {
        teach(tab, picked.marked())
        taught.push(picked)
      }
      :remove_one => if words.first_where(way => taught.has(way)) is some(picked) {
        remove_words(tab, picked.marked())
        taught.retain(way => way != picked)
      }
      :lay_one => if taught.first_where(way => chain.accepts(way)) is some(next) {
        enter(tab, next.marked())
        chain.add(next)
        kept = chain
        erased.clear()
      }
      :take_one_back => if not chain.words.is_empty() {
        tab.click("Take back")
        chain.take_back()
        kept = chain
      }
      :take_hint => if tab.is_enabled("Hint") {
        tab.click("Hint")
        erased.clear()
      }
      :start_over => if not kept.words.is_empty() {
        tab.click("Start over")
        erased[tab.number] = replace(edit kept, Chain(chain.steps))
      }
      :undo => if erased.swap_remove(tab.number) is some(taken) {
        tab.click("Undo")
        kept = taken
      }
      :reload_tab => {
        tab.reload()
        _ = erased.swap_remove(tab.number)
      }
      :other_tab => tabs.reverse()
    }

    list = built_in_words + taught
    chain = kept
    while chain.words.any(way => not list.has(way)) { chain.take_back() }
    is_dead_end = Solver(list, chain.steps).finish(chain) is none
    listed = taught.sorted_by(way => way.spelling[..]).map(way => way.marked()).join(" ")
    for shown in tabs {
      expect laid(shown) == chain.marked_words().join(" ").replace("-", " ")
      expect shown.is_visible(css(".dead-end")) == is_dead_end and my_words(shown) == listed
      expect shown.is_visible("Undo") == erased.has(shown.number)
      missing = kept.words.get(chain.words.size)
      expect waiting(shown) == (missing.map(way => stops_before(way.marked())) else "")
    }
  }
}

// All that a player can do to a dance without laying a word, taking one back or starting afresh.
type Meanwhile =
  | nothing
  | hint
  | refusal
  | undone_start
  | reload
  | other_dance
  | link
  | other_word
  | hint_in_other_tab

type Teacher = my_words | teach_it | other_tab

test "whatever else is done meanwhile, and however it's taught again, a removal costs no words" {
  set_time_limit(5m)
  (meanwhile, teacher) = (each(Meanwhile.all), each(Teacher.all))
  tab = open_blank_tab()
  store_taught(tab, ["KEN-ne-dy"])
  tab.visit("/")
  enter(tab, "kennedy yesterday yodeler rain")
  remove_words(tab, "KEN-ne-dy")
  match meanwhile {
    :nothing => {}
    :hint => tab.click("Hint")
    :refusal => enter(tab, "banana")
    :undone_start => for button in ["Start over", "Undo"] { tab.click(button) }
    :reload => tab.reload()
    :other_dance => for title in ["Soldier’s Joy", "The Kesh"] { choose(tab, title) }
    :link => {
      tab.visit(kesh_link)
      tab.click("Try it with my own words")
    }
    :other_word => {
      teach(tab, "RUTH")
      remove_words(tab, "RUTH")
    }
    :hint_in_other_tab => open_tab("/").click("Hint")
  }

  expect laid(tab) == "" and waiting(tab) == stops_before("KEN-ne-dy")
  match teacher {
    :my_words => teach(tab, "KEN-ne-dy")
    :teach_it => teach_it(tab, "KEN-ne-dy")
    :other_tab => teach(open_tab("/"), "KEN-ne-dy")
  }

  expect laid(tab) == kennedy_dance
  tab.reload()
  expect laid(tab) == kennedy_dance
}
