import test_tabs { css, open_tab, role }
import ./chain { Chain }
import ./dances { Dance }
import ./solver { Solver }
import ./speaker { Speaker }
import ./word { Word }
import ./word_list
import ./helpers {
  SilentSpeaker, chip, choose, enter, laid, prompt, remove_words, saved_progress, teach,
}

with test_tabs, Speaker = SilentSpeaker {}

test "a dead end is announced at once, and Go back leaves it" {
  tab = open_tab("/")
  enter(tab, "butterfly")
  expect tab.count(role(:alert)) == 0

  // Two light steps come next, and no listed word that starts with E can begin on them.
  enter(tab, "yoke")
  expect tab.texts(css("[role=alert] p"))
    == ["Dead end. No chain of listed words can fill the remaining 6 steps, starting from E."]
  expect tab.is_disabled("Hint")
  tab.click("Go back 1 word")
  expect tab.count(role(:alert)) == 0 and laid(tab) == "BUT ter fly"
  expect tab.is_focused("Next word")
}

test "the warning comes while words still fit, and counts the way back" {
  tab = open_tab("/")
  choose(tab, "The Silver Spear")
  enter(tab, "kangaroo overcoat tablecloth")
  expect tab.count(role(:alert)) == 0

  // Three light steps come next. "nor" takes one, and no word that starts with R begins on two.
  enter(tab, "hen")
  expect tab.has_text(role(:alert), "the remaining 48 steps, starting from N.")
  enter(tab, "nor")
  expect tab.has_text(role(:alert), "the remaining 47 steps, starting from R.")
  tab.click("Go back 2 words")
  expect tab.count(role(:alert)) == 0 and laid(tab) == "KAN ga ROO O ver coat TA ble cloth"
}

test "hints alone finish the dance" {
  tab = open_tab("/")
  tab.click("Hint")
  expect prompt(tab) == "Try A-ble. The dance can be finished from there."
  expect laid(tab) == "" and tab.texts(css(".matching")) == ["A", "ble"]
  tab.press("enter")
  for _ in 0..2 {
    tab.click("Hint")
    tab.press_in("Next word", "enter")
  }

  expect tab.count(css(".bar.complete")) == 2 and tab.is_disabled("Hint")
}

test "Enter lays a hint in the pronunciation that was hinted" {
  tab = open_tab("/")
  choose(tab, "Out on the Ocean")
  enter(tab, "archipelago overjoyed disobedient thirteen nasturtium")
  tab.click("Hint")
  expect prompt(tab) == "Try MACK-er-el. The dance can be finished from there."

  // MACK-erel fits too, but it's a dead end.
  tab.press("enter")
  expect laid(tab).ends_with("tium MACK er el") and tab.count(role(:alert)) == 0
}

test "asking for a hint again goes back to its word" {
  tab = open_tab("/")
  choose(tab, "Miss McLeod’s")
  tab.click("Hint")
  tab.press("down")
  expect tab.texts(css(".matching, .clashing")) == ["AC", "tion"]
  tab.click("Hint")
  tab.press("enter")
  expect laid(tab) == "ACT"
}

// A chain for every step and last letter that play can reach. A hint depends on nothing else.
fn every_position(start: Chain, list: [Word]) -> List<Chain> {
  var found: List<Chain> = [start], seen = Set<(Int, u8)>(), next = 0
  while next < found.size {
    chain = copy found[next]
    next += 1
    for word in list {
      position = (chain.covered + word.length(), word.last_letter())
      if not chain.accepts(word) or seen.has(position) { continue }
      seen.add(position)
      found.push(chain)
      found[found.size - 1].add(word)
    }
  }

  found
}

test "wherever a hinted word fits in both ways, Enter lays the one that leads on" {
  set_time_limit(5m)
  list = word_list.load()
  tab = open_tab("/")
  var tried = 0
  for dance in Dance.all {
    choose(tab, dance.title)
    solver = Solver(list, dance.routine().stresses())
    for chain in every_position(Chain(solver.steps), list) {
      hinted = solver.finish(chain)?.first() else continue
      if list.count(way => way.spelling == hinted.spelling and chain.accepts(way)) < 2 { continue }
      tab.store(:local, "progress", saved_progress(dance.name, chain.marked_words().join(" ")))
      tab.click("Hint")
      tab.press("enter")
      expected = (chain.marked_words() + [hinted.marked()]).join(" ").replace("-", " ")
      expect laid(tab) == expected and tab.count(role(:alert)) == 0
      tried += 1
    }
  }

  expect tried > 0
}

test "a taught word ends a dead end at once, and is hinted only where it's needed" {
  tab = open_tab("/")
  enter(tab, "butterfly yoke")
  expect tab.count(role(:alert)) == 1
  teach(tab, "eh")
  expect tab.count(role(:alert)) == 0 and laid(tab) == "BUT ter fly YOKE"
  tab.click("Hint")
  expect prompt(tab) == "Try eh. The dance can be finished from there."
  enter(tab, "eh horizon neglect")
  expect tab.texts(css(".finale h3, .tally")) == ["5 words · par 4", "Bronze medal"]
}

test "Go back counts taught words" {
  tab = open_tab("/")
  choose(tab, "The Silver Spear")
  enter(tab, "kangaroo overcoat tablecloth hen nor")
  expect tab.is_visible("Go back 2 words")

  // This leads on from "hen", but not from "nor".
  teach(tab, "na-na-na-NAT")
  expect tab.is_visible("Go back 1 word")
}

test "a hint keeps to built-in words, though a taught one would finish sooner" {
  tab = open_tab("/?dance=jig.XxxxxX&words=THAT.that.that.that.that.THAT")
  tab.click("Try it with my own words")
  teach(tab, "LA-la-la-la-la-LA")
  while tab.is_enabled("Hint") {
    tab.click("Hint")
    tab.press_in("Next word", "enter")
    expect not laid(tab).contains("la la")
  }

  expect tab.count(css(".finale")) == 1
}

test "a hint is withdrawn if it counted on the word that's removed, and only then" {
  set_time_limit(2m)
  (removed, is_withdrawn) = each(("ex", true), ("xa-XA-xa-xa-XA", true), ("RUTH", false))
  tab = open_tab("/")
  enter(tab, "butterfly yoke")
  teach(tab, "ex xa-XA-xa-xa-XA RUTH")
  tab.click("Hint")
  hint = ("Try ex. The dance can be finished from there.", "ex")
  expect (prompt(tab), tab.value("Next word")) == hint
  remove_words(if each(false, true) { tab } else { open_tab("/") }, removed)
  expect (prompt(tab), tab.value("Next word")) == if is_withdrawn { ("", "") } else { hint }
}

test "a hint that's withdrawn leaves other typing alone, and doesn't come back with its word" {
  set_time_limit(2m)
  tab = open_tab("/")
  enter(tab, "butterfly yoke")
  teach(tab, "eh")
  tab.click("Hint")
  tab.type("Next word", "egg")
  remove_words(tab, "eh")
  expect prompt(tab) == "" and tab.value("Next word") == "egg"
  teach(tab, "eh")
  expect prompt(tab).starts_with("Now a word") and tab.value("Next word") == "egg"
}

test "a hint is withdrawn from the field, even after a refusal has taken its line" {
  set_time_limit(2m)
  tab = open_tab("/")
  enter(tab, "butterfly yoke")
  teach(tab, "ex xa-XA-xa-xa-XA")
  tab.click("Hint")
  tab.click(chip("EX-it"))
  expect prompt(tab).starts_with("EX-it doesn’t fit") and tab.value("Next word") == "ex"
  remove_words(tab, "ex")
  expect prompt(tab) == "" and tab.value("Next word") == ""
}

test "teaching a word ends the message that it isn't listed" {
  tab = open_tab("/")
  enter(tab, "yurt")
  expect prompt(tab) == "“yurt” isn’t in the word list."
  teach(tab, "YURT")
  expect prompt(tab).starts_with("Pick any word") and laid(tab) == ""
}

test "what's said of Start over, or of the other pronunciation, outlasts teaching and removing" {
  set_time_limit(2m)
  (target, said) = each(
    (Text("Start over"), "You’ve started over. That can be undone."),
    (chip("REC-ord"), "REC-ord doesn’t fit, but it can also be said re-CORD, which does."),
  )

  tab = open_tab("/")
  enter(tab, "otter")
  tab.click(target)
  teach(tab, "RUTH")
  remove_words(tab, "RUTH")
  expect prompt(tab) == said
}
