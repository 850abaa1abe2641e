import test_tabs { BrowserTab, css, open_tab, role }
import ./helpers { drill_page, priya_page }

with test_tabs

// Each form that's filled from a record: its page, and the clicks that open it and change it.
const edits: List<(Text, List<Text>)> = [
  (priya_page, ["Edit", "Membership is suspended"]),
  (drill_page, ["Edit", "saw"]),
  (drill_page, ["More for Cordless drill #1", "Change its pieces", "Remove: Case"]),
  (drill_page, ["Check over Cordless drill #3", "Something is wrong with it"]),
]

fn begin_edit(which: Int, browser: Str) -> BrowserTab {
  (address, clicks) = edits[which]
  tab = open_tab(address, browser: browser)
  for target in clicks { tab.click(target) }
  tab
}

test "a form is saved unless another tab has changed the same record since it was opened" {
  set_time_limit(180s)
  (mine, theirs) = (each(0..edits.size), each(0..edits.size))
  (tab, other) = (begin_edit(mine, "mine"), begin_edit(theirs, "theirs"))
  other.click(css("dialog .primary"))
  their_work = other.stored(:local, "practice")
  tab.store(:local, "practice", their_work, is_heard: each(true, false))
  tab.click(css("dialog .primary"))
  expect (tab.stored(:local, "practice") == their_work) == (mine == theirs)
  if mine == theirs { expect tab.has_text(role(:alert), "changed in another tab") }
}
