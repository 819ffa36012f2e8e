// The page's own 30 seconds, which take the software GPU several minutes.
import test_tabs { wait }
import ../site/src/browsing { tap }
import ../site/src/undo_button { expect_from_me, open_paused }

with test_tabs

test "on the page, Undo works after 29 seconds and a minute's pause, and not after 31" {
  set_time_limit(80m)
  (time, is_in_time) = each((29s, true), (31s, false))
  tab = open_paused()
  tap(tab, 20, 265)
  tab.press("s")
  wait(time)
  tab.press("s")
  wait(1m)
  expect tab.is_disabled("Undo") == not is_in_time
  tab.press("z")
  expect_from_me(tab, if is_in_time { 0 } else { 15_000 })
}
