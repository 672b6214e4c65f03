import test_tabs { becomes_true, css, wait }
import ./helpers/colors { beetle_colors, color_at, is_ember, is_golden }
import ./helpers/visit {
  canvas, open_pond, open_water, press_arrows, press_keys, slide, tap_at, twin, undrawn,
}

with test_tabs

// ## Pausing and fast forward

test "pausing holds the beetles still, and fast forward runs three times as fast" {
  set_time_limit(30m)
  tab = open_pond(is_drawn: true)
  undrawn(tab, () => {
    tab.click("Pause")
    wait(1s)
  })

  wait(100ms)
  expect beetle_colors(tab, twin(2), 85, 100).count(is_ember) >= 18

  // A frame never takes more than six steps, so fast forward needs more frames.
  undrawn(tab, () => {
    tab.set_frame_rate(30)
    wait(100ms)
    tab.press("f")
    tab.press("p")
    wait(300ms)
    tab.press("p")
  })

  wait(40ms)
  expect beetle_colors(tab, twin(11), 85, 100).count(is_ember) >= 18
}

test "touching the water ends a pause, and following a beetle doesn't" {
  set_time_limit(30m)
  (tab, world) = (open_pond(), twin(2))
  for (tool, is_still_paused) in [("Crumbs", "false"), ("Slap", "false"), ("Follow", "true")] {
    tab.click("Pause")
    tab.click(tool)
    expect tab.attribute("Pause", "aria-pressed") == "true"
    tap_at(tab, world, open_water)
    expect tab.attribute("Pause", "aria-pressed") == is_still_paused
  }
}

// ## Taps and drags

test "a tap that slips a little still drops crumbs" {
  set_time_limit(30m)
  tab = open_pond()
  tab.click("Pause")
  slide(tab, 8)
  expect tab.attribute("Pause", "aria-pressed") == "false"
}

test "every press touches the water, however far it moves, unless it's canceled or a pinch" {
  set_time_limit(30m)
  tab = open_pond()
  for tool in ["Crumbs", "Slap"] {
    tab.click(tool)
    for by_finger in [false, true] {
      for pixels in 0..=40 by 5 {
        tab.press("p")
        slide(tab, pixels, by_finger: by_finger)
        expect tab.attribute("Pause", "aria-pressed") == "false"
      }
    }
  }

  tab.press("p")
  tab.finger_down(canvas, 300.0, 100.0)
  tab.cancel_touch()
  for finger in 1..=2 {
    tab.finger_down(canvas, 250.0 + F64(finger) * 50.0, 100.0, finger: finger)
  }

  for finger in 1..=2 { tab.finger_up(finger: finger) }
  expect tab.attribute("Pause", "aria-pressed") == "true"
}

test "with the follow tool, any short press picks a beetle, and a long one only looks around" {
  set_time_limit(30m)
  tab = open_pond()
  tab.click("Follow")
  for pixels in 0..=40 by 5 {
    tab.press("0")
    slide(tab, pixels)
    wait(500ms)
    expect tab.is_visible("Stop following") == (pixels <= 25)
  }
}

test "a drag sprinkles crumbs along its way, and midges fall by themselves" {
  set_time_limit(30m)
  (tab, world) = (open_pond(is_drawn: true), twin(2))
  var pond = copy world.pond
  undrawn(tab, () => {
    tab.point_at(canvas, 240.0, 40.0)
    tab.pointer_down()
    for x in [280.0, 320.0, 360.0] {
      tab.point_at(canvas, x, 40.0)
      pond.drop_bread(vec2(F32(x) / 320 - 1, -0.8) * pond.shore.half_size, 1)
    }

    tab.pointer_up()
    wait(1900ms)
  })

  wait(100ms)
  for _ in 0..120 { pond.step() }

  bread = pond.crumbs.filter(crumb => crumb.kind == :bread)
  expect bread.count(crumb => is_golden(color_at(tab, world, crumb.at))) == 3
  fallen = pond.crumbs.filter(crumb => crumb.kind == :midge)
  expect fallen.size >= 3 and fallen.all(midge => color_at(tab, world, midge.at).g > 130)
}

test "a drag with the slap tool stirs up the beetles that it passes" {
  set_time_limit(30m)
  (tab, world) = (open_pond(), twin(2))
  tab.click("Follow")
  tap_at(tab, world, world.pond.beetles[0].at)
  wait(3s)
  expect not tab.is_visible("Bolting")

  tab.click("Slap")
  tab.point_at(canvas, 280.0, 200.0)
  tab.pointer_down()
  tab.point_at(canvas, 320.0, 200.0)
  tab.pointer_up()
  expect becomes_true(1s, () => tab.is_visible("Bolting"))
}

test "when there's no room for some of its crumbs, a tap or a drag is told so, once and briefly" {
  set_time_limit(30m)
  tab = open_pond()

  // No midge has fallen in the opening pond, so these make just 296.
  press_keys(tab, ["p", "e"])
  for control in ["None", "Start again", "Close the panel"] { tab.click(control) }
  press_arrows(tab, 0, -16)
  for _ in 0..37 { tab.press("x") }
  wait(100ms)
  expect tab.count(css(".toast")) == 0

  tab.press("x")
  wait(100ms)
  expect tab.is_visible("The pond has no room for more crumbs.")
  tab.press("p")
  wait(4s)
  expect tab.count(css(".toast")) == 0

  for _ in 0..3 { slide(tab, 30) }
  wait(100ms)
  expect tab.count(css(".toast")) == 1
}

// ## Pinches and the wheel

test "a pinch zooms about the fingers, and the wheel zooms back out" {
  set_time_limit(30m)
  (tab, world) = (open_pond(is_drawn: true), twin(2))
  tab.click("Pause")
  tab.finger_down(canvas, 320.0, 200.0, finger: 1)
  tab.finger_down(canvas, 380.0, 200.0, finger: 2)
  tab.finger_move(canvas, 440.0, 200.0, finger: 2)
  tab.finger_up(finger: 2)
  tab.finger_up(finger: 1)
  wait(100ms)
  starving = List.filled_by(130, k => k).filter(k => world.pond.hunger(k) >= 85)
  expect starving.all(k => is_ember(color_at(tab, world, world.pond.beetles[k].at * 2)))

  // However far the wheel turns, one event zooms out by only about a quarter.
  for _ in 0..3 { tab.scroll_by(canvas, 0.0, 2000.0) }
  wait(100ms)
  expect beetle_colors(tab, world, 85, 100).count(is_ember) >= 18
}
