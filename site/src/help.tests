import test_tabs { css, open_tab, role }
import ./word_list

test "the help's examples are all listed, as it marks them" with test_tabs {
  tab = open_tab("/")
  tab.click("How to play")
  listed = word_list.load().map(word => word.marked().replace("-", " "))
  examples = tab.texts(css("dialog .word"))
  expect examples.size == 8 and examples.all(example => listed.has(example))
  expect tab.has_text(role(:dialog), "Teach it") and tab.has_text(role(:dialog), "silver at most")
  expect tab.has_text(role(:dialog), "Press Remove") and tab.has_text(role(:dialog), "words wait")
  tab.click("Close")
  expect tab.count(role(:dialog)) == 0
}
