import random
import test_tabs { BrowserTab, css, open_blank_tab, open_tab }
import ./helpers {
  SilentSpeaker, choose, enter, kesh_link, my_words, remove_button, saved_progress, store_taught,
  teach,
}
import ./lexicon { invented }
import ./picker
import ./speaker { Speaker }

with test_tabs, Speaker = SilentSpeaker {}

test "on a phone, a long routine scrolls to keep the next step in sight" {
  set_time_limit(3m)
  tab = open_tab("/")
  tab.resize(360, 740)
  choose(tab, "The Silver Spear")
  enter(tab, "kangaroo overcoat tablecloth hamburger reverberation neapolitan narcissus")
  tab.click("Stop")
  sheet = tab.bounding_box(css(".sheet"))
  next = tab.bounding_box(css(".next"))
  expect sheet.y <= next.y and next.y + next.height <= sheet.y + sheet.height
  expect not tab.overflows_horizontally(css("html, .paper, .controls"))
}

fn bottom(tab: BrowserTab, selector: Str) -> F64 {
  box = tab.bounding_box(css(selector))
  box.y + box.height
}

test "at a dead end on a narrow phone, the word list ends inside the paper" {
  set_time_limit(3m)
  (title, words) =
    each(("The Kesh", "butterfly yoke"), ("The Silver Spear", "kangaroo overcoat tablecloth hen"))
  tab = open_tab("/")
  tab.resize(320, 700)
  choose(tab, title)
  enter(tab, words)
  expect tab.is_visible(css(".dead-end")) and bottom(tab, ".shelf") <= bottom(tab, ".paper")
}

// Each side of every width at which the layout changes, mostly at the least height.
const screens = [
  (320, 480), (320, 700), (360, 740), (699, 400), (700, 400), (899, 400), (900, 400), (980, 400),
  (1100, 720), (1240, 720),
]

fn expect_all_on_paper(tab: BrowserTab) {
  for (width, height) in screens {
    tab.resize(width, height)
    paper = tab.bounding_box(css(".paper"))
    for part in tab.bounding_boxes(css(".paper > *, .prompt button, .picker > *")) {
      expect part.y + part.height <= paper.y + paper.height
      expect part.x + part.width <= paper.x + paper.width
    }

    // There's still room for a row of words.
    expect tab.bounding_box(css(".shelf, .finale")).height >= 60.0
    expect not tab.overflows_horizontally(css("html, .paper"))
  }
}

test "whatever the screen and the messages, everything stays on the paper" {
  set_time_limit(5m)
  (title, words) =
    each(("The Kesh", "butterfly yoke"), ("The Silver Spear", "kangaroo overcoat tablecloth hen"))
  tab = open_tab("/")
  tab.click("Mute")
  choose(tab, title)
  expect_all_on_paper(tab)

  // A dead end with a refusal under it, and then Undo beside the longest thing that can be typed.
  enter(tab, "{words} extravaganza")
  expect tab.count(css(".dead-end, .refusal")) == 2
  expect_all_on_paper(tab)
  tab.click("Start over")
  enter(tab, "W".repeat(picker.longest_typing))
  expect_all_on_paper(tab)

  choose(tab, "The Kesh")
  enter(tab, "butterfly yesterday yodeler rain")
  expect_all_on_paper(tab)
  tab.visit(kesh_link)
  expect_all_on_paper(tab)
}

test "the notice of waiting words stays on the paper, even above a dead end and a refusal" {
  set_time_limit(5m)
  missing = each("eh", "ewwwwwwwww-wwwwwwwwww" + "-WWWWWWWWWW-wwwwwwwwww-wwwwwwwwww-WWWWWWWWWW")
  tab = open_blank_tab()
  tab.store(:local, "progress", saved_progress("kesh", "BUT-ter-fly YOKE {missing}"))
  tab.visit("/")
  enter(tab, "W".repeat(picker.longest_typing))
  expect tab.count(css(".waiting:not(:empty), .dead-end, .refusal")) == 3
  expect_all_on_paper(tab)
}

test "the longest word that can be taught fits every screen, and is taught by touch" {
  set_time_limit(5m)
  marked = List.filled(6, "W".repeat(10)).join("-")
  steps = "jig.XXXXXX"
  tab = open_blank_tab()
  tab.add_touch_screen()
  tab.visit("/")
  tab.resize(320, 700)
  tab.tap("Mute")
  enter(tab, "butterfly yoke")
  tab.type("Next word", marked.replace("-", ""))
  tab.tap("Teach it")
  for start in 0..60 by 10 {
    if start > 0 { tab.tap(css("#gap-{start}")) }
    tab.tap(css("#part-{start}"))
  }

  expect_dialog_fits(tab)
  tab.tap("Keep it")
  expect tab.count(css(".dead-end, .refusal")) == 2
  expect not tab.overflows_horizontally(css(".shelf"))
  expect_all_on_paper(tab)
  tab.resize(320, 700)
  tab.tap("My words")
  expect_dialog_fits(tab)

  tab.visit("/?dance={steps}&taught={marked}&words={marked}")
  expect_all_on_paper(tab)
  tab.tap("Try it with my own words")
  enter(tab, marked)
  tab.resize(320, 700)
  expect tab.is_visible("Silver medal") and not tab.overflows_horizontally(css(".finale"))
  expect_all_on_paper(tab)
}

test "the longest word and its Remove button fit a narrow phone, and work by keyboard or touch" {
  set_time_limit(3m)
  marked = List.filled(6, "W".repeat(10)).join("-")
  is_by_touch = each(false, true)
  tab = open_blank_tab()
  if is_by_touch { tab.add_touch_screen() }
  tab.visit("/")
  tab.resize(320, 700)
  teach(tab, marked)

  // Close was just where My words is, so a click on that now would be half of a double press.
  tab.press_in("My words", "enter")
  expect_dialog_fits(tab)
  (chip, button) = (tab.bounding_box(css(".taught .word")), tab.bounding_box(remove_button(marked)))
  expect not chip.overlaps(button)
    and not tab.overflows_horizontally(css(".taught li, .taught .word"))
  if is_by_touch {
    tab.tap(remove_button(marked))
  } else {
    // From the field, Tab passes Keep it.
    for key in "tab tab enter".words() { tab.press(key) }
  }

  expect tab.is_visible("{marked} was removed from My words.")
  expect tab.is_visible("Taught so far: 0 of 500") and tab.is_focused(css("dialog #taught"))
  expect_dialog_fits(tab)
}

test "in a long list, what was removed is said in sight, and doesn't cover the focus" {
  set_time_limit(3m)
  words = invented(40)
  tab = open_blank_tab()
  store_taught(tab, words)
  tab.visit("/")
  tab.resize(320, 480)
  tab.click("My words")
  for place in [0, 20, 39] {
    tab.press_in(remove_button(words[place]), "enter")
    (message, dialog) = (tab.bounding_box(css(".removal")), tab.bounding_box(css("dialog")))
    expect dialog.y <= message.y and message.y + message.height <= dialog.y + dialog.height
    expect not message.overlaps(tab.bounding_box(css(".taught :focus")))
  }
}

fn expect_dialog_fits(tab: BrowserTab) {
  expect not tab.overflows_horizontally(css("dialog"))
  for part in tab.bounding_boxes(css("dialog, dialog button, dialog .word")) {
    expect 0.0 <= part.x and part.x + part.width <= 320.0
  }
}

test "the offer of Undo moves no other button under a second press" {
  set_time_limit(3m)
  tab = open_tab("/")
  enter(tab, "butterfly yesterday yodeler rain")
  for width in [320, 1280] {
    tab.resize(width, 800)
    before = tab.bounding_box("Start over")
    tab.click("Start over")
    expect tab.bounding_box("Start over") == before
    tab.click("Undo")
  }
}

test "the page survives a visitor who presses things at random" {
  set_time_limit(3m)
  open_tab("/").run_random_steps(40)
}

// What the page and its dialogs show of the player's work.
fn work_in(tab: BrowserTab) -> List<Text> {
  var shown = tab.texts(css(".heading, .laid, .controls [aria-pressed=true]"))
  shown.push(my_words(tab))
  for dialog in ["Dances", "Make your own"] {
    tab.click(dialog)
    shown.append(tab.texts(css("dialog li, dialog [aria-pressed=true]")))
    for number in 1..=tab.count(css(".pad")) {
      shown.push(tab.name_of(css(".pad:nth-child({number})")))
    }

    tab.click("Close")
  }

  shown
}

type Work = lay_hint | set_pace | shape_routine | change_beat | fill_routine

test "whatever a player has made is still there after a reload" {
  set_time_limit(5m)
  var chance = random.new(each(1..=3))
  tab = open_tab("/")
  for _ in 0..12 {
    work = Work.all[chance.below(Work.all.size)]
    if work is :shape_routine | :change_beat | :fill_routine { tab.click("Make your own") }
    match work {
      :lay_hint => if tab.is_enabled("Hint") {
        tab.click("Hint")
        tab.press("enter")
      }
      :set_pace => tab.click(["Slow", "Steady", "Lively"][chance.below(3)])
      :shape_routine => tab.click(["Jig", "Reel", "2 bars", "4 bars", "8 bars"][chance.below(5)])
      :change_beat => tab.click(css(".pad:nth-child({1 + chance.below(tab.count(css(".pad")))})"))
      :fill_routine => tab.click("Fill it with words")
    }

    if work is :shape_routine | :change_beat { tab.click("Close") }
  }

  teach(tab, "BREN-dan")
  made = work_in(tab)
  tab.reload()
  expect work_in(tab) == made
}
