import test_tabs { BrowserTab, css, open_blank_tab, wait }

with test_tabs

const canvas = css("canvas")

// Every frame has to be painted, so the tests ask for few of them, in a small window.
fn open_page(width: Int = 750, height: Int = 520) -> BrowserTab {
  tab = open_blank_tab()
  tab.resize(width, height)
  tab.set_frame_rate(5)
  tab.visit("/")
  wait(1s)
  tab
}

test "the sea is on the right, or at the bottom of an upright phone" {
  tab = open_page()
  right = tab.color_at(canvas, 740, 200)
  expect right.b > 2 * right.r
  tab.resize(390, 800)
  wait(1s)
  bottom = tab.color_at(canvas, 100, tab.bounding_box(canvas).height - 5)
  expect bottom.b > 2 * bottom.r
}
