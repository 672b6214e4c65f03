import test_tabs { css, wait }
import ./census
import ./helpers/visit { open_pond, twin }

with test_tabs

test "the heading tells how the rim and the middle are faring" {
  set_time_limit(30m)
  tab = open_pond()
  tab.resize(960, 600)
  wait(15s)
  tab.click("Pause")
  wait(1s)

  [rim, middle] = census.take_census(twin(152).pond)[..] else panic("there are two zones")
  expect rim.score.meals > 10 and middle.score.meals < 5
  expect tab.texts(css("dt")) == ["At the rim", "In the middle"]
  expect tab.texts(css("dd")) == [
    "{rim.hunger else 0}% hungry",
    "{rim.score.meals} meals",
    "{rim.score.taken} taken",
    "{middle.hunger else 0}% hungry",
    middle.score.meals.with_noun("meal", "meals"),
    "{middle.score.taken} taken",
  ]
}

test "the heading folds down to its title, and unfolds again" {
  set_time_limit(30m)
  tab = open_pond()
  (width, height) = each((960, 600), (390, 800))
  tab.resize(width, height)
  whole = tab.bounding_box(css(".heading"))
  tab.click("Fold the heading")
  folded = tab.bounding_box(css(".heading"))
  expect tab.texts(css(".heading")) == ["The Hungry Edge"]
  expect folded.height < 45.0 and folded.width <= whole.width
  tab.click("Unfold the heading")
  expect tab.is_visible("Starving") and tab.bounding_box(css(".heading")) == whole
}
