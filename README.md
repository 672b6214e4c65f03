# The Hungry Edge

Five rafts of whirligig beetles swirl on a lily pond, through day and night. Midges drift in at the rim of each raft, and that's where the pike strikes too. So hungry beetles (orange) work outward, eat, and slip back in (blue). One beetle's round trip takes a couple of minutes.

- **Crumbs:** tap or drag to feed them, and watch the hungry ones dash out.
- **Slap:** tap to scatter a raft into looping sparks, or to drive off the pike. A right click always slaps.
- **Follow:** tap a beetle to see which bodies it senses, where it thinks that the middle is, how much food it holds, and a chart of its hunger against its place.
- **Dye:** tap or drag to ring some beetles in magenta, and watch them circulate.
- Scroll or pinch to zoom. You can also pause, fast forward, or turn off the colors to see the rafts as they'd look in life.
- With a keyboard, the arrows aim, and move the picture when they reach its edge. `X` uses the tool, and `?` lists the other keys.

It needs a browser that has WebGPU.

    stet run      # serves it at http://127.0.0.1:8080
    stet prove
    stet test     # the page's tests need Chromium, and take a few minutes
    stet test --scripts    # also pinches the built site, in Chromium's emulation of a phone

## What a beetle holds

A beetle is 0% hungry at 100 or more, and never holds more than 200, of bread and midges alike.
- It eats a crumb only if all of it fits. So one that holds 170 leaves a crumb worth 55, and doesn't top up to 200. The ticket says that it "stops eating at 200", but the brief says that a crumb's value goes entirely to one beetle, and that rule is kept.
- A crumb that it leaves stays on the water, whole, and isn't counted as a meal. It goes to the nearest beetle within reach that does have room, even in the same step.
- Crumbs that are reached together are offered in the order that they fell. A beetle that leaves a large one may still eat a smaller one.
- The follow card says what its beetle holds, as in "Holds 85 of 200". That changes along with its hunger, and keeps its last amount if the beetle is taken.

## Following a beetle

At the zoom that Follow chooses, the beetle is clear of the panel, the card, the heading and the toolbar for at least 95% of the time. Unless it bolts or you move the picture, it's never hidden for over 3 seconds.
- It's kept in the middle of the window if there's room there, and otherwise at the nearest spot that has room. The keys act at that spot too, until the arrows move them.
- The picture may show water beyond the bank to keep it there. That gives way as you zoom out, so all the way out is still the whole pond.
- Within 5 seconds of closing the card, the picture is the whole pond again.

## Experiments

The Experiment panel opens from the toolbar, or by `E`. The pond and the tools keep working while it's open. Tab goes through it, while the arrows go on aiming. Escape closes it, whatever was last clicked, but if the help is open, Escape closes only that. All times are pond time.

While there's more of it below what shows, as on a phone, a "More" button floats in its bottom corner, and scrolls to the end.

**Conditions** take effect at once, and beetles learn of them only by their senses.
- Midges are None, Few, Usual or Swarm, and fall at 0, ½, 1 or 3 times the usual rate. Food that's afloat stays.
- No midge falls while 200 or more crumbs of any kind are afloat. When the limit of 300 refuses any of your crumbs, the page says so briefly.
- There are 0 to 3 pike. An added one swims in from outside the picture. A removed one stops hunting at once, and swims away. Each hunts, and is driven off by a slap, by itself. A beetle that two strike together is taken once.
- A visit begins with Usual and one pike. "Start again" keeps the conditions and any pause, and brings back the opening pond at time zero, with that many pike. It clears the food, ripples, trails, dye, figures and record, and stops following.

**Dye** marks every beetle that's nearer than 5 cm to a tap or a drag, and adds them to the one dyed group. It works in a pause, and doesn't end it. It lasts until "Wash off", which empties the group and its figures, or until the beetle is taken. Its newcomer is undyed.

**The record** is kept from the start, even with the panel closed.
- Its chart has a point a second for the last five minutes: mean hunger at the rim, mean hunger in the middle, and the share of living dyed beetles that are at the rim. A line has a gap where there's nobody to measure. Each change of conditions is marked with its new setting.
- Its figures give the meals and the beetles taken in the last minute, for the rim and for the middle, and how many dyed beetles are alive, at the rim, and taken.

## Its rules

The brief's three rules hold under all conditions, and while they change. They're proved of a whole step of the pond, which is a sixtieth of a second (`Pond.step` in pond.stet). It's also proved that:
- In a step, a beetle only thinks if it's its turn, perhaps swallows, and swims, unless it's at a hunting pike's snout and is taken.
- Dropping bread, slapping, resizing and changing the conditions don't by themselves change any beetle, the food that it holds, or a crumb that's afloat.

Two gaps are shared by all the rules below. No proof covers a call that panics. And the way from the viewer to the pond is only tested: that a tap lands where it was aimed, that Follow picks the beetle that was tapped, and that a button sets the condition that it names.

**A beetle estimates its place only from nearby bodies and ripples.**
- Proved (pond.stet, place.stet): a step changes its estimate only by the bodies that are nearer than 5 cm, and by other beetles' wakes that are passing under it. Take away every other body and ripple, and the estimate is exactly the same. So hunger, the pike, food and the faint ripples of other rafts have no part in it. A wake is felt no more than 17 cm from where it began, and a newcomer starts with a blank estimate.
- Proved (senses.stet, ripple.stet): it sees every body that's nearer than 5 cm, where that body truly is, unless the two are at the very same point. It feels a ripple that isn't its own, from its true direction, just while it's between the ripple's front and its tail. At the front's very edge, rounding decides.
- Only tested: that it's a good estimate, that each wake begins at the beetle that made it, how wide ripples are and how they spread, and that the rest of a beetle's thinking makes no use of its true position.

**Growing hungrier never makes a beetle prefer a more central place.**
- Proved (appetite.stet): at any level of fear, more hunger never makes it aim deeper in the raft, or gives it a stronger urge inward. Halfway in, a starving beetle's urge is always outward, and a full one's inward.
- Proved (pond.stet, beetle.stet): its hunger comes from the food that it holds, and changes nothing in a thought but its wish, which is the way and speed that it wants to swim. More hunger never makes that wish more inward, even when it smells food that lies inward. "Inward" is by its own estimate, and rounding may add up to 0.01 cm/s.
- That last proof assumes ordinary numbers, such as no other pull on the beetle being over 300 cm/s (`is_ordinary` in beetle.stet).
- Only tested: that the numbers are ordinary, that a beetle swims as it wishes, and that its estimate of the way in is right.

**Each crumb is eaten once, and its whole value goes to the beetle that reached it.**
- Proved (pond.stet, food.stet): in each step, a crumb that has drifted to within 1.3 cm of any beetle with room for it is eaten. Its whole value goes to the nearest of those, or in a dead heat to the lowest numbered. What a beetle holds changes in no other way, unless it digests or is taken.
- Proved (pond.stet): a crumb that nobody eats only drifts, and keeps its whole value until it sinks, at 40 seconds. No crumb is on the water twice, and there are never over 300.
- Proved (larder.stet): a crumb that has been eaten or has sunk never comes back, and feeds nobody. All the food that ever came in is afloat, in a beetle, burned, or lost by sinking or to the pike.
- Only tested: where crumbs land, which way and how fast they drift, and how often a beetle digests.

**No beetle ever holds more than 200.**
- Proved (larder.stet): that holds from the opening pond on, whatever the food, the conditions and the viewer do.
- Proved (pond.stet): a crumb that's within a beetle's reach is left afloat only if it would have taken that beetle past 200, so one that's stuffed never keeps food from another.

**The card shows what the followed beetle really holds.**
- Proved (world.stet, diary.stet): the amount that's kept for the card is always just what its beetle holds, and the hunger goes with that amount. Once the beetle is taken, both stay as they were before that step.
- Only tested: that the card prints them. Like the other figures, it's refreshed about every 0.4 seconds.

**A beetle's chart is kept for as long as it's followed.** It shows the last four minutes.
- Proved (world.stet): picking the followed beetle again leaves its chart just as it was. So does anything else that the viewer does, but for picking another, letting go or starting again. Any other beetle starts a new chart, even the newcomer that has a taken beetle's number.
- Proved (diary.stet): when a chart is told of a step, no point changes, and the oldest goes only to make room for a new one, once there are 240.
- Only tested: that it gains a point a second, that a frame does nothing else to it, and that the card draws it.

**Zooming, moving the picture and following never change the pond.**
- Proved (world.stet): those, and making room for the panel, change nothing but the view and the followed beetle's chart. Two worlds with the same pond still have the same pond after a step, whatever their views.
- Only tested: that a tap lands where it's aimed wherever the picture has been, that a followed beetle stays in sight, and that closing the card brings back the whole pond.

**Dye and the record only watch.** Given the same window, conditions, crumbs and slaps at the same moments, the pond runs exactly the same with or without them.
- Proved (world.stet): two worlds that differ only in their dye and their records still have exactly the same pond and view, after a step or after any one thing that the viewer does. Dyeing and washing off change nothing but the dye.
- Only tested: that a frame takes the same steps either way, and that opening the panel does nothing to the pond.

**The record counts each meal and each beetle taken exactly once.**
- Proved (pond.stet): in each step, the totals gain one meal for each crumb that's eaten, and one loss for each beetle that's taken, however many pike strike it. Nothing else but "Start again" changes them.
- Proved (record.stet, world.stet): the record sees each step once. Its last minute is just what the totals gained in the last 3,600 steps, or since the start.
- Only tested: whether each is put down to the rim or the middle, the chart's points and marks, and what the panel shows of them.

**The conditions and the dye do as they say.**
- Proved (pond.stet): with None, no step raises the number of crumbs afloat, and with any setting, no step raises it past 200. Bread is dropped as far as there's room under 300.
- Proved (pond.stet): the pond has just as many pike as it was last set to, besides any that are leaving, and those take nobody.
- Proved (dye.stet): dye at a point adds just the beetles that are nearer than 5 cm to it. When the dye is told of a step, each dyed beetle that was taken leaves the group, and is counted once.
- Only tested: that the dye is told of every step, that a drag dyes along all of its way, and that the viewer is told when crumbs are refused. So are the midges' rates, "Start again", and how pike come, go, hunt and take a slap.

All that comes of these rules is only tested: that rafts hold together, swirl, sort themselves by hunger, regroup after a slap and stay apart, that strays come back, and that nearly all the meals and the pike's catches are at the rim. Staying apart is tested only with Usual midges, and with None the rafts run together within minutes. The least change sends the beetles down other paths, so where one raft's fate is luck, a test judges many ponds or beetles together. Its comments give the usual figures. If such a test fails, compare with those over more seeds before you move a limit.

Escape, and what a pinch does to the page, are only tested. test/pinch.mjs does that in Chromium's emulation of a phone, and it hasn't been tried on a real one.

The picture is only tested too. Page tests look in it for the beetles, the bed, ripples, food, sparks, spray, the pike, the lilies, the marker, dye and the moon, and read the page's figures. They also check that a paused picture keeps its trails, wherever it has been. They use a GPU that's drawn in software, so the frame rate on a real one hasn't been measured.

## Where the brief was silent

- A pike may leave the picture.
- "Prefer" means what a beetle wishes for, and not the path that it then swims.
- Rim and middle go by each beetle's own estimate, in the heading and in the record, so a stray counts as at the rim.
- A small party that's far from every raft may wander for minutes.
- A beetle that isn't hungry still eats a crumb that it bumps into, if there's room, and burns the excess faster. Nobody starves to death.
- A crumb that nobody eats sinks after 40 seconds.
- For each beetle that the pike takes, a starving newcomer sets out from the bank.
- Fear makes a beetle prefer a deeper place for a while. It's proved that more fear never gives a shallower place to aim for. That this reaches what the beetle wishes for is only tested.
- After a slap, a raft is often in two or three parts for half a minute, and now and then for over a minute.
- A beetle pays no heed to its own ripples. One that's all alone swims faster and straighter until it meets others, which usually takes under half a minute.
- Faint ripples carry from one raft to the next. They keep large rafts apart and bring small ones together, and have no part in a beetle's estimate of its place.
- The pond takes the window's shape, and every visit begins with the same pond. Crumbs or a slap end a pause.
- The heading can be folded down to its title. A tool's hint goes once that tool has been used.
- "Start again" also zooms out to the whole pond. It leaves fast forward, the colors and the tool as they are.
- The last pike to come is the first to go. Choosing the setting that's already in force isn't marked on the chart.
- In a pause, the trails are drawn afresh from the last three seconds' paths, so zooming, dragging or following never cuts one. A running pond builds on its last frame, which is quicker, so water that has just come into view takes a moment to fill with trails.
- A press that moves less than 26 pixels is a tap.
- A pinch never enlarges the page, by fingers or by a touchpad, so the toolbar stays in reach. If a browser is set to enlarge every page regardless, a pinch on the water undoes that, and then zooms the pond again.

## Known limits

- The limit of 200 crumbs holds Swarm to under three times Usual.
- Every beetle counts as at the rim for the first second or so.
- Fast forward is slower under 30 frames a second.
- The picture returns to a followed beetle after a drag.
- Phones under 360 pixels wide, large text and high-contrast colors aren't catered for.
- While the picture shows water beyond the bank, a pike that's added or removed can be seen to appear or vanish there.

## The code

It's in site/src. pond.stet steps everything on the CPU, and knows nothing of drawing. A beetle's mind is senses, place, appetite, steering, nerves and spacing, which beetle.stet joins up. Beside them, proofs/steering.stet has the lemmas about rounding in its wish. art/ has the shaders, starting from picture.stet, and the rings that it draws are the same ripples that the beetles feel. dye.stet and record.stet watch the pond, and world.stet joins them to it with the viewer's lens, for which clearing.stet finds a spot that nothing covers. app.stet is the page, and experiment.stet is the panel, whose chart plot.stet lays out.

The page uses Stet's look, icons, dialog, toasts, tooltips, shortcuts and extra/gestures. It leaves extra/zoomable, which scales markup, since the canvas has to be drawn afresh at each zoom. The Experiment panel isn't a dialog's sheet, since that would block the pond. Its few figures are a list like the heading's, and not an extra/data_table, since there's nothing to sort or select.
