// A dance stops before a word that's removed, and the rest of its words wait to come back.
import test_tabs { css, open_blank_tab, open_tab }
import ./helpers {
  SilentSpeaker, choose, enter, kesh_link, laid, last_played, my_words, prompt, remove_button,
  remove_words, stops_before, store_taught, taps, teach, teach_it, waiting,
}
import ./speaker { Speaker }

with test_tabs, Speaker = SilentSpeaker {}

const before_ruth = "BUT ter fly YES ter day YO del er"
const kennedy_dance = "KEN ne dy YES ter day YO del er RAIN"
const yarborough_dance = "BUT ter fly YAR bor ough HOL i day YOKE"

test "a dance stops before a removed word, says so in every tab, and keeps its medal" {
  set_time_limit(2m)
  (tab, other) = (open_tab("/"), open_tab("/"))
  teach(tab, "RUTH")
  enter(tab, "butterfly yesterday yodeler ruth")
  tab.click("My words")
  tab.click(remove_button("RUTH"))
  expect tab.is_visible(
    "RUTH was removed from My words. It was laid in 1 dance, which now stops before it."
  )

  expect tab.is_focused(css("dialog #taught")) and tab.is_disabled("Stop")
  tab.click("Close")
  for _ in 0..2 {
    for shown in [tab, other] {
      expect laid(shown) == before_ruth and waiting(shown) == stops_before("RUTH")
    }

    tab.reload()
  }

  tab.click("Dances")
  expect tab.attribute(css("dialog li:first-child .rosette"), "data-medal") == "silver"
  enter(other, "rain")
  expect other.is_visible("Gold medal") and prompt(other) == "Every step has its syllable."
}

test "dances that a removal cut short come back whole, unless they've been changed since" {
  set_time_limit(2m)
  tab = open_tab("/")
  teach(tab, "RUTH")
  enter(tab, "ruth his")
  kesh = laid(tab)
  choose(tab, "Soldier’s Joy")
  enter(tab, "ruth hotel")
  expect kesh == "RUTH his" and laid(tab) == "RUTH ho TEL"
  tab.click("My words")
  tab.click(remove_button("RUTH"))
  expect tab.has_text(css(".removal"), "It was laid in 2 dances, which now stop before it.")
  tab.click("Close")
  enter(tab, "alligator")
  choose(tab, "The Kesh")
  expect laid(tab) == "" and waiting(tab) == stops_before("RUTH") and prompt(tab) == ""
  teach(tab, "RUTH")
  expect laid(tab) == kesh and prompt(tab).starts_with("Now a word")
  choose(tab, "Soldier’s Joy")
  expect laid(tab) == "AL li GA tor"
}

test "when one tab gets back a word that was removed and taught again, the others follow" {
  set_time_limit(2m)
  (tab, other) = (open_tab("/"), open_tab("/"))
  teach(tab, "RUTH")
  enter(tab, "butterfly yesterday yodeler ruth")
  remove_words(tab, "RUTH")
  if each(false, true) { teach(tab, "RUTH") } else { teach_it(tab, "RUTH") }
  expect laid(tab) == "{before_ruth} RUTH" and laid(other) == laid(tab)
}

test "Teach it brings back the words that waited for a removed one, and lays nothing more" {
  set_time_limit(2m)
  tab = open_tab("/")
  teach(tab, "KEN-ne-dy")
  enter(tab, "kennedy yesterday yodeler rain")
  remove_words(tab, "KEN-ne-dy")
  expect laid(tab) == "" and waiting(tab) == stops_before("KEN-ne-dy")
  teach_it(tab, "KEN-ne-dy")
  for _ in 0..2 {
    expect laid(tab) == kennedy_dance and tab.is_visible("Silver medal")
    expect prompt(tab) == "Every step has its syllable." and waiting(tab) == ""
    tab.reload()
  }
}

test "words wait through a hint, a refusal, Start over with Undo and a reload, until one is laid" {
  set_time_limit(2m)
  lays_another = each(false, true)
  tab = open_tab("/")
  teach(tab, "YAR-bor-ough")
  enter(tab, "butterfly yarborough holiday yoke")
  remove_words(tab, "YAR-bor-ough")
  tab.click("Hint")
  enter(tab, "rain")
  expect prompt(tab) == "RAIN doesn’t start with Y."
  tab.click("Start over")
  tab.click("Undo")
  tab.reload()
  expect laid(tab) == "BUT ter fly" and waiting(tab) == stops_before("YAR-bor-ough")
  if lays_another { enter(tab, "yesterday") }
  teach(tab, "YAR-bor-ough")
  for _ in 0..2 {
    expect laid(tab) == if lays_another { "BUT ter fly YES ter day" } else { yarborough_dance }
    expect tab.texts(css(".missed")).has("No hints") != lays_another
    tab.reload()
  }
}

test "waiting words come back in every tab, as far as they're listed" {
  set_time_limit(2m)
  first = open_tab("/")
  teach(first, "KEN-ne-dy RUTH")
  enter(first, "kennedy yesterday yodeler ruth")
  remove_words(first, "KEN-ne-dy RUTH")
  second = open_tab("/")
  teach(second, "KEN-ne-dy")
  for tab in [first, second] {
    expect laid(tab) == "KEN ne dy YES ter day YO del er" and waiting(tab) == stops_before("RUTH")
  }

  teach(first, "RUTH")
  for tab in [first, second] { expect laid(tab) == "KEN ne dy YES ter day YO del er RUTH" }
}

test "Teach it says that words are waiting, since it covers the sheet and may lay another" {
  tab = open_tab("/")
  teach(tab, "KEN-ne-dy")
  enter(tab, "kennedy yesterday")
  remove_words(tab, "KEN-ne-dy")
  enter(tab, "kennedy")
  tab.click("Teach it")
  expect tab.texts(css("dialog .waiting")) == [stops_before("KEN-ne-dy")]
}

test "Teach it lays no word that's waiting further on, which would give up the others" {
  set_time_limit(2m)
  tab = open_tab("/")
  teach(tab, "KEN-ne-dy RUTH")
  enter(tab, "kennedy yesterday yodeler ruth")
  remove_words(tab, "KEN-ne-dy RUTH")
  teach_it(tab, "RUTH")
  expect laid(tab) == "" and prompt(tab) == "RUTH is now in My words." and my_words(tab) == "RUTH"
  remove_words(tab, "RUTH")
  expect prompt(tab) == ""
  teach_it(tab, "RUTH")
  teach_it(tab, "KEN-ne-dy")
  expect laid(tab) == "KEN ne dy YES ter day YO del er RUTH"
}

test "a word that's laid, even by Teach it, or Take back or Start over gives up the waiting words" {
  set_time_limit(2m)
  (move, left) = each(("Teach it", "BUT ter fly YURT"), ("Take back", ""), ("Start over", ""))
  tab = open_tab("/")
  teach(tab, "YAR-bor-ough")
  enter(tab, "butterfly yarborough holiday yoke")
  remove_words(tab, "YAR-bor-ough")
  if move == "Teach it" { teach_it(tab, "YURT") } else { tab.click(move) }
  teach(tab, "YAR-bor-ough")
  for _ in 0..2 {
    expect laid(tab) == left
    tab.reload()
  }
}

test "Go back gives up the waiting words too" {
  set_time_limit(2m)
  tab = open_tab("/")
  teach(tab, "eh")
  enter(tab, "butterfly yoke eh horizon")
  expect laid(tab) == "BUT ter fly YOKE eh ho RI zon"
  remove_words(tab, "eh")
  expect laid(tab) == "BUT ter fly YOKE" and tab.is_visible(css(".dead-end"))
  expect waiting(tab) == stops_before("eh")
  tab.click("Go back 1 word")
  expect waiting(tab) == ""
  teach(tab, "eh")
  tab.reload()
  expect laid(tab) == "BUT ter fly"
}

test "another marking of a removed word gives up the waiting words only if it's laid" {
  set_time_limit(2m)
  (marked, fits) = each(("ken-NE-dy", false), ("KENN-edy", true))
  tab = open_tab("/")
  teach(tab, "KEN-ne-dy")
  enter(tab, "kennedy yesterday")
  remove_words(tab, "KEN-ne-dy")
  teach_it(tab, marked)
  if fits {
    expect laid(tab) == "KENN edy" and waiting(tab) == ""
  } else {
    expect laid(tab) == "" and waiting(tab) == stops_before("KEN-ne-dy")
    expect prompt(tab)
      == "ken-NE-dy doesn’t fit: “ken” is unstressed, but its step is heavy. It’s kept in My words."
  }

  expect my_words(tab) == marked
  teach(tab, "KEN-ne-dy")
  expect my_words(tab) == "{marked} KEN-ne-dy"
  expect laid(tab) == if fits { "KENN edy" } else { "KEN ne dy YES ter day" }
}

test "waiting words aren't counted, lit or danced, and coming back starts no dance" {
  set_time_limit(2m)
  tab = open_tab("/")
  teach(tab, "YAR-bor-ough")
  enter(tab, "butterfly yarborough holiday yoke")
  remove_words(tab, "YAR-bor-ough")
  expect tab.texts(css(".tally")) == ["1 word · par 4"] and tab.count(css(".lamp.lit")) == 0
  tab.click("Dance my words")
  expect taps() == "Xxx" and last_played().size == 3 and tab.is_enabled("Stop")
  teach(tab, "YAR-bor-ough")
  expect tab.texts(css(".tally, .finale h3")) == ["4 words · par 4", "Silver medal"]
  expect tab.count(css(".lamp.lit")) == 2 and tab.is_disabled("Stop")
}

test "a homemade routine's words wait like any others, and Make your own counts only listed ones" {
  set_time_limit(2m)
  tab = open_tab("/")
  teach(tab, "A-la-la-A-la-la")
  tab.click("Make your own")
  expect tab.is_visible("These steps can be filled in as few as 2 words.")
  tab.click("Fill it with words")
  expect tab.texts(css(".tally")) == ["0 words · par 4"]
  enter(tab, "alalaalala alalaalala")
  expect tab.is_visible("Silver medal") and tab.texts(css(".finale button")) == ["Copy a link"]

  tab.click("My words")
  tab.click(remove_button("A-la-la-A-la-la"))
  expect tab.has_text(css(".removal"), "It was laid in 1 dance, which now stops before it.")
  tab.click("Close")
  expect laid(tab) == "" and tab.is_disabled("Take back") and tab.is_enabled("Start over")
  tab.click("Make your own")
  expect tab.is_visible("These steps can be filled in as few as 3 words.")
  tab.click("Close")
  teach(tab, "A-la-la-A-la-la")
  expect laid(tab) == "A la la A la la A la la A la la"
}

test "words that an earlier version left after a removed one are waiting too" {
  tab = open_blank_tab()

  // This is just as that version wrote it, with a field that's gone.
  tab.store(:local, "progress", `{"attempts":{"kesh":{"words":["RUTH","his"]}},"nudges":3}`)
  tab.visit("/")
  tab.click("Hint")
  teach(tab, "RUTH")
  expect laid(tab) == "RUTH his" and tab.count(css(".toast")) == 0
}

test "Undo outlasts a removal, and stops before the removed word with the rest waiting" {
  set_time_limit(3m)
  whole = "KEN ne dy YAR bor ough HOL i day YOKE"
  (removed, left) = each(("KEN-ne-dy", ""), ("YAR-bor-ough", "KEN ne dy"), ("RUTH", whole))
  tab = open_tab("/")
  teach(tab, "KEN-ne-dy YAR-bor-ough RUTH")
  enter(tab, "kennedy yarborough holiday yoke")
  tab.click("Start over")
  remove_words(if each(false, true) { open_tab("/") } else { tab }, removed)
  tab.click("Undo")
  expect laid(tab) == left
    and waiting(tab) == if left == whole { "" } else { stops_before(removed) }
  teach(tab, removed)
  expect laid(tab) == whole
}

// All that a player can do to a dance without laying a word, taking one back or starting afresh.
type Meanwhile =
  | nothing
  | hint
  | refusal
  | undone_start
  | reload
  | other_dance
  | link
  | other_word
  | hint_in_other_tab

type Teacher = my_words | teach_it | other_tab

test "whatever else is done meanwhile, and however it's taught again, a removal costs no words" {
  set_time_limit(5m)
  (meanwhile, teacher) = (each(Meanwhile.all), each(Teacher.all))
  tab = open_blank_tab()
  store_taught(tab, ["KEN-ne-dy"])
  tab.visit("/")
  enter(tab, "kennedy yesterday yodeler rain")
  remove_words(tab, "KEN-ne-dy")
  match meanwhile {
    :nothing => {}
    :hint => tab.click("Hint")
    :refusal => enter(tab, "banana")
    :undone_start => for button in ["Start over", "Undo"] { tab.click(button) }
    :reload => tab.reload()
    :other_dance => for title in ["Soldier’s Joy", "The Kesh"] { choose(tab, title) }
    :link => {
      tab.visit(kesh_link)
      tab.click("Try it with my own words")
    }
    :other_word => {
      teach(tab, "RUTH")
      remove_words(tab, "RUTH")
    }
    :hint_in_other_tab => open_tab("/").click("Hint")
  }

  expect laid(tab) == "" and waiting(tab) == stops_before("KEN-ne-dy")
  match teacher {
    :my_words => teach(tab, "KEN-ne-dy")
    :teach_it => teach_it(tab, "KEN-ne-dy")
    :other_tab => teach(open_tab("/"), "KEN-ne-dy")
  }

  expect laid(tab) == kennedy_dance
  tab.reload()
  expect laid(tab) == kennedy_dance
}
