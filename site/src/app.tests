import test_tabs { becomes_true, css, open_tab, wait }
import ./helpers/colors { beetle_colors, is_ember }
import ./helpers/visit { open_pond, twin, undrawn }

with test_tabs

test "a browser with no GPU is told so" {
  expect open_tab("/").is_visible("This page needs WebGPU.")
}

test "the pond carries on from where it was when the GPU comes back" {
  set_time_limit(30m)
  tab = open_pond(is_drawn: true)
  tab.click("Pause")
  undrawn(tab, () => {
    tab.lose_gpu(missing_for: 3s)
    expect becomes_true(3s, () => tab.is_visible("This page needs WebGPU."))
    expect becomes_true(5s, () => tab.is_visible("Pause"))
  })

  wait(200ms)
  expect beetle_colors(tab, twin(2), 85, 100).count(is_ember) >= 18
}

test "the start of every panel is in sight, on a phone, a tablet or a laptop" {
  set_time_limit(30m)
  tab = open_pond()
  for (width, height) in [(340, 640), (390, 660), (667, 320), (820, 1100), (1280, 600)] {
    tab.resize(width, height)
    for (keys, selector) in [("0", "h1"), ("3", ".toolbar"), ("x", "aside"), ("?", "dialog h2")] {
      tab.press(keys)
      wait(500ms)
      box = tab.bounding_box(css(selector))
      expect 0.0 <= box.x <= F64(width) - box.width and 0.0 <= box.y <= F64(height) - box.height
    }

    tab.press("escape")
  }
}
