import test_tabs { css, wait }
import ./helpers/visit { canvas, open_pond, slide }

with test_tabs

test "the toolbar fits a small phone" {
  set_time_limit(30m)
  tab = open_pond()
  tab.resize(340, 640)
  wait(200ms)
  box = tab.bounding_box(css(".toolbar"))
  expect box.x >= 0.0 and box.x + box.width <= 340.0
}

test "each tool's hint goes once that tool has been used, by a tap, a drag or a key" {
  set_time_limit(30m)
  tab = open_pond()
  pixels = each(some(0), some(40), none)
  for tool in Tool.all {
    tab.click(tool.label)

    // These work whichever tool is chosen, so they aren't a use of it.
    tab.right_click(canvas)
    tab.scroll_by(canvas, 0.0, 100.0)
    expect tab.texts(css(".hint")) == [tool.hint]
    if pixels is some(far) { slide(tab, far) } else { tab.press("x") }
    expect tab.count(css(".hint")) == 0
  }

  tab.click("Crumbs")
  expect tab.count(css(".hint")) == 0
}
