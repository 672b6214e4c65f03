import test_tabs { css }
import ./helpers/visit { open_pond }

with test_tabs

test "the help opens by its key, and closes again" {
  set_time_limit(30m)
  tab = open_pond()
  tab.press("?")
  expect tab.has_text(css("dialog"), "a full one slips back in")
  expect tab.has_text(css("dialog"), "rim and middle go by each beetle's own estimate")
  expect tab.has_text(css("dialog"), "A beetle never holds more than 200, where 100 is full")
  tab.click("Back to the pond")
  expect tab.count(css("dialog")) == 0
}

test "in a short window, the help opens at its title" {
  set_time_limit(30m)
  tab = open_pond()
  tab.press("?")
  expect tab.bounding_box(css("dialog h2")).y >= 0.0
}
