import test_tabs { css, open_blank_tab, open_tab }
import ./dances { Dance }
import ./helpers {
  SilentSpeaker, choose, enter, laid, marked_on_sheet, remove_words, saved_progress, store_taught,
  teach, texts,
}
import ./lexicon { invented }
import ./speaker { Speaker }

with test_tabs, Speaker = SilentSpeaker {}

// The Kesh has ten steps, and three words can fill them, so its par is four.
test "a dance at par, with no repeats or hints, wins gold" {
  tab = open_tab("/")
  expect tab.texts(css(".tally")) == ["0 words · par 4"]
  enter(tab, "butterfly yesterday yodeler")
  expect tab.count(css(".finale")) == 0
  enter(tab, "rain")
  expect tab.texts(css(".finale h3")) == ["Gold medal"] and tab.count(css(".missed, .over")) == 0
  expect tab.texts(css(".verse")) == ["butterfly, yesterday, yodeler, rain!"]
  expect tab.is_focused(css(".finale h3"))
}

test "the judge says which marks were missed" {
  tab = open_tab("/")
  enter(tab, "butterfly yesterday yesterday yak")
  expect tab.texts(css(".finale h3, .missed")) == ["Silver medal", "No word used twice"]
  tab.click("Start over")
  tab.click("Hint")
  enter(tab, "butterfly yodel lagoon nor relax")
  expect tab.texts(css(".finale h3, .missed"))
    == ["Bronze medal", "No more words than par", "No hints"]
  expect tab.texts(css(".tally.over")) == ["5 words · par 4"]
}

test "a hint still counts after its word is taken back, but not after starting over" {
  (button, medal) = each(("Take back", "Silver medal"), ("Start over", "Gold medal"))
  tab = open_tab("/")
  tab.click("Hint")
  tab.press_in("Next word", "enter")
  tab.click(button)
  enter(tab, "butterfly yesterday yodeler rain")
  expect tab.texts(css(".finale h3")) == [medal]
}

test "each dance's par is what it has always been, even with 500 words taught" {
  set_time_limit(3m)
  tab = open_blank_tab()
  if each(false, true) {
    // The first four alone would fill The Kesh, and Soldier’s Joy, in fewer words.
    store_taught(tab, texts("A-a-a-A-a-a A-a-a-A B-b-B-b-B-b B-b-B-b-B") + invented(496))
  }

  tab.visit("/")
  for index, par in [4, 4, 7, 10, 8, 10, 15, 20, 15, 21] {
    choose(tab, Dance.all[index].title)
    expect tab.texts(css(".tally")) == ["0 words · par {par}"]
  }
}

test "a taught word that fills a homemade routine by itself doesn't change its par" {
  tab = open_tab("/?dance=jig.xxxxxX&words=that.that.that.that.that.THAT")
  tab.click("Try it with my own words")
  before = tab.texts(css(".tally"))
  teach(tab, "la-la-la-la-la-LA")
  tab.reload()
  expect tab.texts(css(".tally")) == before and before != ["0 words · par 2"]
  remove_words(tab, "la-la-la-la-la-LA")
  expect tab.texts(css(".tally")) == before
}

// These steps took seven words before nine-TEEN was listed, and with it they take six.
test "a homemade routine that was saved with gold, at par, still opens with gold" {
  key = "jig.XxXxXXXXXxXxXxxXXxxX----"
  words = "AC-ro-BAT-ic CAKE EACH HOME-MADE EA-sy-GO-ing GAL-ax-y YACHT TA-ble-cloth HAD"
  tab = open_blank_tab()
  tab.store(:local, "progress", saved_progress(key, words, best: "gold", current: key))
  tab.visit("/")
  expect tab.texts(css(".tally, .finale h3")) == ["9 words · par 9", "Gold medal"]
}

test "a taught word wins silver at most, with the reason, and leaves a gold that was won" {
  silver: List<Text> = [
    "4 words · par 4",
    "Silver medal",
    "A dance with a taught word (RUTH) wins silver at most",
  ]
  tab = open_tab("/")
  teach(tab, "RUTH")
  enter(tab, "butterfly yesterday yodeler Ruth")
  expect tab.texts(css(".tally, .finale h3, .missed")) == silver
  tab.click("Take back")
  enter(tab, "rain")
  expect tab.texts(css(".finale h3, .missed")) == ["Gold medal"]
  tab.click("Take back")
  enter(tab, "Ruth")
  tab.reload()
  expect tab.texts(css(".tally, .finale h3, .missed")) == silver
  tab.click("Dances")
  expect tab.attribute(css("dialog li:first-child .rosette"), "data-medal") == "gold"
}

test "a built-in pronunciation is laid and wins gold, unless the typed syllables choose a taught one" {
  tab = open_tab("/")
  teach(tab, "YODE-ler")
  enter(tab, "butterfly yesterday yodeler rain")
  expect laid(tab).ends_with("YO del er RAIN") and marked_on_sheet(tab) == []
  expect tab.texts(css(".finale h3, .missed")) == ["Gold medal"]
  for _ in 0..2 { tab.click("Take back") }
  enter(tab, "yode-ler")
  expect laid(tab).ends_with("day YODE ler") and marked_on_sheet(tab) == ["YODE mine"]
}
