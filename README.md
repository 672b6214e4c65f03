# The Hungry Edge

Five rafts of whirligig beetles swirl on a lily pond, through day and night. Midges drift in at the rim of each raft, and that's where the pike strikes too. So hungry beetles (orange) work outward, eat, and slip back in (blue). One beetle's round trip takes a couple of minutes.

- **Crumbs:** tap or drag to feed them, and watch the hungry ones dash out.
- **Slap:** tap to scatter a raft into looping sparks, or to drive off the pike. A right click always slaps.
- **Follow:** tap a beetle to see which bodies it senses, where it thinks that the middle is, and a chart of its hunger against its place.
- Scroll or pinch to zoom. You can also pause, fast forward, or turn off the colors to see the rafts as they'd look in life.
- With a keyboard, the arrows aim, and move the picture when they reach its edge. `X` uses the tool, and `?` lists the other keys.

It needs a browser that has WebGPU.

    stet run      # serves it at http://127.0.0.1:8080
    stet prove
    stet test     # the page's tests need Chromium, and take a few minutes

## Questions for the owner

- **Should the pike keep to the pond?** Nothing turns it at the bank, so it can swim nearly 50 cm beyond it, out of the picture, before it comes back. It could be turned as the beetles are.
- **Does "prefer" cover how a beetle moves?** It's taken to mean what a beetle wishes for, by its own estimate. That can be wrong, and a beetle can't turn at once, so nothing rules out a hungry dash that passes nearer the true middle. Ruling that out would take knowledge that the beetle mustn't have.
- **Should the heading's figures go by true places?** "At the rim" and "In the middle" go by each beetle's own estimate, so a stray counts as at the rim. They could be measured from outside.

## Its rules

The proofs are of a whole step of the pond (`Pond.step` in pond.stet), and not only of its parts. In a step, all that a beetle does is to think if it's its turn, perhaps swallow, and swim, unless it's at the pike's snout and is taken. Dropping bread, slapping and resizing change no beetle, reserve or floating crumb by themselves. Like any claim, these say nothing of a call that panics.

**A beetle estimates its place only from nearby bodies and ripples.**
- Proved (pond.stet, place.stet): take away every body that's 5 cm or more from where the beetle truly is, and every ripple but the wakes of others that are passing under it, and a step gives it exactly the same estimate. So hunger, the pike, food and the faint ripples of other rafts have no part in it. A wake is felt no more than 17 cm from where it began, and a newcomer starts with a blank estimate.
- Proved (senses.stet, ripple.stet): it sees every body that's nearer than 5 cm, where that body truly is, unless the two are at the very same point. It feels a ripple that isn't its own, from its true direction, just when it's between the ripple's front and its tail. At the front's very edge, rounding decides.
- Only tested: that it's a good estimate, that each wake begins where a beetle is and is marked as that beetle's, how wide each kind of ripple is and how it spreads, and that the rest of a thought owes nothing to where the beetle truly is.

**Growing hungrier never makes a beetle prefer a more central place.**
- Proved (appetite.stet): at any level of fear, more hunger never gives a deeper preferred place, or a stronger urge inward. Halfway in, a starving beetle's urge is always outward, and a full one's inward.
- Proved (pond.stet, beetle.stet): a beetle thinks with the hunger of its own reserve, and hunger changes nothing in it but the velocity that it wishes for. More hunger never adds to the inward part of that whole wish, even when it smells food that lies inward. "Inward" is by its own estimate, and rounding may add up to 0.01 cm/s.
- That last proof takes it that the numbers are ordinary: the way in is a direction or nothing, a scent or a threat is about as long as one, and no other pull is over 300 cm/s. That they are is only tested, on the beetles of a busy pond.
- Only tested: that a beetle swims as it wishes, and that its estimate of the way in is right.

**Each crumb is eaten once, and its whole value goes to the beetle that reached it.**
- Proved (pond.stet, food.stet): in each step, a crumb that has drifted to within 1.3 cm of any beetle is eaten. Its whole value goes to the nearest, or in a dead heat to the first of them. A reserve changes in no other way, except by digesting in its turn, or by being lost to the pike.
- Proved (pond.stet): a crumb that nobody reaches keeps its whole value until it sinks, at 40 seconds. Each step only drifts it, and makes it one step older. The crumbs on the water are just those in the larder's account, each of them once, and there are never over 300.
- Proved (larder.stet): a crumb that has been eaten or has sunk never comes back, and feeds nobody. All the food that ever came in is afloat, in a beetle, burned, or lost by sinking or to the pike.
- Only tested: where crumbs land, which way and how fast they drift, how often a beetle digests, and the count of meals.

All that comes of these rules is only tested: that rafts hold together, swirl, sort themselves by hunger, regroup after a slap and stay apart, that strays come back, and that nearly all the meals and the pike's catches are at the rim. The least change sends the beetles down other paths, so where one raft's fate is luck, a test judges many ponds or beetles together. Its comments give the usual figures. If such a test fails, compare with those over more seeds before you move a limit.

The picture is only tested too. Page tests look in it for the beetles, the bed, ripples, food, sparks, spray, the pike, the lilies, the marker and the moon, and read the page's figures. They use a GPU that's drawn in software, so the frame rate on a real one hasn't been measured.

## Where the brief was silent

- A full beetle that bumps into a crumb still gets all of it, and burns the excess faster. Nobody starves to death.
- A crumb that nobody finds sinks after 40 seconds. No more fall while 300 are afloat.
- For each beetle that the pike takes, a starving newcomer sets out from the bank.
- Fear makes a beetle prefer a deeper place for a while. That it never makes it prefer a shallower one is proved.
- After a slap, a raft is often in two or three parts for half a minute, and now and then for over a minute.
- A beetle pays no heed to its own ripples. One that's all alone swims faster and straighter until it meets others, which usually takes under half a minute.
- Faint ripples carry from one raft to the next. They keep large rafts apart and bring small ones together, and have no part in a beetle's estimate of its place.
- The pond takes the window's shape, and every visit begins with the same pond. Touching the water ends a pause.
- A press that moves less than 26 pixels is a tap.

## The code

It's in site/src. pond.stet steps everything on the CPU, and knows nothing of drawing. A beetle's mind is senses, place, appetite, steering, nerves and spacing, which beetle.stet joins up. Beside them, proofs/steering.stet has the lemmas about rounding in its wish. art/ has the shaders, starting from picture.stet, and the rings that it draws are the same ripples that the beetles feel. world.stet adds the viewer's lens, and app.stet is the page.

The page uses Stet's look, icons, dialog, tooltips, shortcuts and extra/gestures. It leaves extra/zoomable, which scales markup, since the canvas has to be drawn afresh at each zoom.
