// The example under "Try it" in README.md, with the words that it quotes. The rest of the page's
// tests are in page_tests/.
import test_tabs { wait }

import ./page_tests/sights { black_gob, gob, hot_gob, is_bare, remark }
import ./page_tests/steps { Spot, click, open_page, pool, press, release }

with test_tabs

test "a first poke and a first gob go as README.md says" {
  set_time_limit(5m)
  tab = open_page(1280, 760)
  (crust, ground) = (Spot(340, 350), Spot(400, 130))
  expect remark(tab) == "Here's your stick. Poke the dark crust near its edge."
  expect not is_bare(tab, crust)

  click(tab, crust)
  wait(600ms)
  expect remark(tab) == "You're through! Hold to keep it open, or drag to cut a gash."
  expect is_bare(tab, crust)

  tab.press("g")
  press(tab, pool(tab))
  wait(2s)
  expect remark(tab) == "You've got a gob! Hold for more, then let go and press again to drop it."
  expect gob(tab) == hot_gob

  release(tab)
  wait(5400ms)
  expect gob(tab) == black_gob

  click(tab, ground)
  wait(600ms)
  expect remark(tab) == "Thunk! That's ground now. A row of those will turn a flow aside."
}
