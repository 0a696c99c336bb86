import test_tabs { css, open_tab }
import ./helpers {
  SilentSpeaker, enter, laid, listed_as_taught, my_words, remove_button, remove_words,
  saved_progress, store_taught, teach, texts,
}
import ./speaker { Speaker }

with test_tabs, Speaker = SilentSpeaker {}

test "two tabs share what they teach, and teaching doesn't end the offer of Undo" {
  (first, second) = (open_tab("/"), open_tab("/"))
  enter(first, "butterfly")
  first.click("Start over")
  teach(first, "BREN-dan")
  teach(second, "RUTH")
  expect my_words(first) == "BREN-dan RUTH" and my_words(second) == "BREN-dan RUTH"
  first.click("Undo")
  expect laid(first) == "BUT ter fly"
}

test "a tab shows a taught word that another lays, and Undo brings it back" {
  (first, second) = (open_tab("/"), open_tab("/"))
  teach(second, "BREN-dan")
  enter(second, "brendan")
  expect laid(first) == "BREN dan"
  first.click("Start over")
  teach(second, "RUTH")
  first.click("Undo")
  expect laid(second) == "BREN dan"
}

test "teaching neither loses nor repeats a word that this tab hasn't yet heard of" {
  (marked, listed) = each(("BREN-dan", "BREN-dan RUTH"), ("RUTH", "RUTH"))
  tab = open_tab("/")
  store_taught(tab, ["RUTH"], is_heard: false)
  teach(tab, marked)
  expect my_words(tab) == listed
  tab.reload()
  expect my_words(tab) == listed
}

test "another tab's dance isn't cut short at a word that this tab hasn't yet heard of" {
  tab = open_tab("/")
  store_taught(tab, ["BREN-dan"], is_heard: false)
  tab.store(:local, "progress", saved_progress("kesh", "BREN-dan"))
  expect laid(tab) == "BREN dan"
}

test "a word that one tab removes stays removed when another teaches, and after a reload" {
  (first, second) = (open_tab("/"), open_tab("/"))
  teach(first, "BREN-dan RUTH")
  remove_words(second, "RUTH")
  teach(first, "mc-CAR-thy")
  for tab in [first, second] {
    expect my_words(tab) == "BREN-dan mc-CAR-thy"
    tab.reload()
    expect my_words(tab) == "BREN-dan mc-CAR-thy"
  }
}

test "another tab's open list follows, down to the last word, and keeps the focus" {
  (first, second) = (open_tab("/"), open_tab("/"))
  teach(first, "RUTH")
  first.click("My words")
  first.focus(remove_button("RUTH"))
  remove_words(second, "RUTH")
  expect listed_as_taught(first) == "" and first.is_focused(css("dialog #taught"))
}

test "removing undoes nothing that this tab hasn't yet heard of" {
  left = each("", "BREN-dan", "mc-CAR-thy")
  tab = open_tab("/")
  teach(tab, "BREN-dan RUTH")
  tab.click("My words")
  store_taught(tab, texts("{left} {each("", "RUTH")}"), is_heard: false)
  tab.click(remove_button("RUTH"))
  expect listed_as_taught(tab) == left and tab.is_visible("RUTH was removed from My words.")
  tab.reload()
  expect my_words(tab) == left
}

test "a tab that hasn't yet heard of a removal doesn't bring the word back" {
  tab = open_tab("/")
  teach(tab, "BREN-dan RUTH")
  store_taught(tab, ["RUTH"], is_heard: false)
  is_teaching = each(true, false)
  if is_teaching { teach(tab, "eh") } else { enter(tab, "brendan") }
  for _ in 0..2 {
    expect my_words(tab) == (if is_teaching { "eh RUTH" } else { "RUTH" }) and laid(tab) == ""
    tab.reload()
  }
}

test "if a taught word can't be saved, the player is told" {
  tab = open_tab("/")
  tab.set_storage_full(true)
  teach(tab, "BREN-dan")
  expect tab.is_visible("Your changes couldn't be saved on this device.")
}

test "if a removal can't be saved, the player is told" {
  tab = open_tab("/")
  teach(tab, "BREN-dan")
  tab.set_storage_full(true)
  remove_words(tab, "BREN-dan")
  expect tab.is_visible("Your changes couldn't be saved on this device.")
}
