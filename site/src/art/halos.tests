import shading { direction }
import test_tabs { BrowserTab, wait }
import ../dye { Dye }
import ../helpers/colors { color_at, is_ember, is_ice, is_magenta }
import ../helpers/visit { canvas, open_pond, press_keys, tap_at, twin, undrawn }
import ../world { World }

with test_tabs

// How many of these beetles have dye on the water beside them. A neighbor may hide part of a ring.
fn halos(tab: BrowserTab, world: World, beetles: [Int]) -> Int {
  beetles.count(k => {
    [0, 1, 2, 3, 4, 5].any(angle => {
      is_magenta(color_at(tab, world, world.pond.beetles[k].at + direction(F32(angle)) * 1.4))
    })
  })
}

test "dye shows at once in a pause, with the colors on or off, and leaves hunger showing" {
  set_time_limit(30m)
  (tab, world) = (open_pond(is_drawn: true), twin(2))
  var dye = Dye()
  dye.dab(world.pond, world.pond.beetles[0].at)
  (dyed, others) = (dye.beetles.map(k => Int(k)), List.filled_by(10, k => 120 + k))
  press_keys(tab, ["p", "4"])
  expect halos(tab, world, dyed) == 0

  tap_at(tab, world, world.pond.beetles[0].at)
  wait(100ms)
  expect tab.attribute("Pause", "aria-pressed") == "true"
  expect halos(tab, world, dyed) == dyed.size and halos(tab, world, others) == 0
  (starving, full) =
    (dyed.filter(k => world.pond.hunger(k) >= 68), dyed.filter(k => world.pond.hunger(k) <= 20))
  expect starving.size >= 2
    and starving.all(k => is_ember(color_at(tab, world, world.pond.beetles[k].at)))
  expect full.size >= 2 and full.all(k => is_ice(color_at(tab, world, world.pond.beetles[k].at)))

  tab.press("h")
  wait(100ms)
  expect halos(tab, world, dyed) == dyed.size and halos(tab, world, others) == 0
}

test "dye shows by night too, with the colors on or off" {
  set_time_limit(30m)
  (tab, world) = (open_pond(is_drawn: true), twin(1502))
  undrawn(tab, () => {
    wait(150s)
    press_keys(tab, ["p", "4"])
    tap_at(tab, world, world.pond.beetles[0].at)
  })

  wait(200ms)
  expect halos(tab, world, [0]) == 1
  tab.press("h")
  wait(100ms)
  expect halos(tab, world, [0]) == 1
}

test "a quick drag paints dye along all of its way, and doesn't end a pause" {
  set_time_limit(30m)
  (tab, world) = (open_pond(is_drawn: true), twin(2))
  tab.click("Pause")
  tab.click("Dye")

  // The pointer jumps right over the middle raft.
  tab.point_at(canvas, 240.0, 200.0)
  tab.pointer_down()
  tab.point_at(canvas, 420.0, 200.0)
  tab.pointer_up()
  wait(100ms)

  raft = List.filled_by(130, k => k)
  under = raft.filter(k => world.pond.beetles[k].at.y.abs() < 4)[..20]
  expect halos(tab, world, under) == 20
  expect halos(tab, world, raft.filter(k => world.pond.beetles[k].at.y.abs() > 9)[..10]) == 0
  expect tab.attribute("Pause", "aria-pressed") == "true"
}
