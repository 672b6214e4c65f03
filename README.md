# The Hungry Edge

Five rafts of whirligig beetles swirl on a lily pond, through day and night. Midges drift in at the rim of each raft, and that's where the pike strikes too. So hungry beetles (orange) work outward, eat, and slip back in (blue). One beetle's round trip takes a couple of minutes.

- **Crumbs:** tap or drag to feed them, and watch the hungry ones dash out.
- **Slap:** tap to scatter a raft into looping sparks, or to drive off the pike. A right click always slaps.
- **Follow:** tap a beetle to see which bodies it senses, where it thinks that the middle is, and a chart of its hunger against its place.
- Scroll or pinch to zoom. You can also pause, fast forward, or turn off the colors to see the rafts as they'd look in life. `?` lists the keys.

It needs a browser that has WebGPU.

    stet run      # serves it at http://127.0.0.1:8080
    stet prove
    stet test     # the page's tests need Chromium, and take a few minutes

## Its rules

**A beetle estimates its place only from nearby bodies and ripples.**
- Proved (senses.stet): take away every body that's 5 cm or more off, and every ripple that isn't passing under the beetle, and it senses exactly the same. A ripple is never felt before its front arrives.
- The estimate (place.stet) is given nothing but those senses and its own memory. That it's a good estimate is only tested.

**Growing hungrier never makes a beetle prefer a more central place.**
- Proved (appetite.stet): at any level of fear, more hunger never gives a deeper preferred place, or a stronger urge inward. Halfway in, a starving beetle's urge is always outward, and a full one's inward.
- Only tested: the same holds of the whole velocity that it wishes for, even when it smells food that lies inward.

**Each crumb is eaten once, and its whole value goes to the beetle that reached it.**
- Proved (larder.stet): a crumb that has been eaten or has sunk never comes back, and feeds nobody. All the food that ever came in is afloat, in a beetle, burned, or lost by sinking or to the pike.
- Proved (food.stet): serving a crumb feeds a beetle exactly when the crumb is afloat and some beetle is within reach. One beetle that's within reach gains its whole value, and no other gains anything.
- Only tested: the nearest of several wins, and the pond serves its crumbs to the right beetles as they swim.

All that comes of these rules is only tested: that rafts hold together, swirl, sort themselves by hunger, regroup after a slap and stay apart, and that the meals and the pike's catches are at the rim. So is the picture. Page tests look in it for the beetles, the bed, ripples, food, sparks, spray, the pike, the lilies, the marker and the moon, and read the page's figures. They use a GPU that's drawn in software, so the frame rate on a real one hasn't been measured.

## Where the brief was silent

- A full beetle that bumps into a crumb still gets all of it, and burns the excess faster. Nobody starves to death.
- A crumb that nobody finds sinks after 40 seconds. No more fall while 300 are afloat.
- For each beetle that the pike takes, a starving newcomer sets out from the bank.
- Fear makes a beetle prefer a deeper place for a while.
- Faint ripples carry from one raft to the next. They keep large rafts apart and bring small ones together, and have no part in a beetle's estimate of its place.
- The pond takes the window's shape, and every visit begins with the same pond. Touching the water ends a pause.

## The code

It's in site/src. pond.stet steps everything on the CPU, and knows nothing of drawing. A beetle's mind is senses, place, appetite, steering, nerves and spacing, which beetle.stet joins up. art/ has the shaders, starting from picture.stet, and the rings that it draws are the same ripples that the beetles feel. world.stet adds the viewer's lens, and app.stet is the page.

The page uses Stet's look, icons, dialog, tooltips, shortcuts and extra/gestures. It leaves extra/zoomable, which scales markup, since the canvas has to be drawn afresh at each zoom.
