import test_tabs { css, open_tab, role }
import ./word_list

test "the help's examples are all listed, as it marks them" with test_tabs {
  tab = open_tab("/")
  tab.click("How to play")
  listed = word_list.load().map(word => word.marked())
  expect tab.count(css("dialog .word")) == 8
  expect listed.count(marked => tab.count(css("dialog .word[aria-label='{marked}']")) == 1) == 8
  tab.click("Close")
  expect tab.count(role(:dialog)) == 0
}
