# The Hungry Edge

This is a web page for watching how whirligig beetles trade safety for food. Five rafts of them swirl on a lily pond, through day and night. Midges drift in at the rim of each raft, and that's where the pike strikes too. So hungry beetles, which are orange, work outward to eat, and full ones, which are blue, slip back in.

You can drop crumbs, slap the water, or follow one beetle. You can also run an experiment: change the number of midges or pike, dye some beetles to keep track of them, and read on a chart what comes of it.

## Running it

You need Stet, and a browser that has WebGPU. Run this in the project's folder, and open http://127.0.0.1:8080.

    stet run

For a first visit, watch some beetles come out to feed.

1. Wait for half a minute, while the rafts sort themselves into blue middles and orange rims.
2. Press `P` to pause, choose **Dye** in the toolbar, and click the very middle of a raft. A dozen or two beetles get magenta rings.
3. Press `E` to open the Experiment panel. Under "Dyed beetles", it says that few or none of them are at the rim.
4. Press `P` again. The dyed beetles work outward as they grow hungry, and the chart's magenta line climbs. In about a minute, at least half of them are at the rim.
5. Watch for two minutes more. They feed, turn blue and slip back in, and the line falls.

The toolbar has buttons for `P` and `E`, and `?` lists all the keys.

## What is proved, and what is only tested

The tests need Chromium, and take about a quarter of an hour.

    stet prove --thorough
    stet test --thorough --scripts

A proof holds for every input and under all conditions, but says nothing of a call that panics. The pond moves in steps of a sixtieth of a second, and most proofs are about one step.

**A beetle estimates its place only from nearby bodies and ripples.**
- It's proved that a step changes its estimate only by the bodies that are nearer than 5 cm, and by other beetles' wakes that are passing under it. A wake is felt no more than 17 cm from where it began, and a newcomer starts with a blank estimate.
- It's proved that it sees each of those bodies where it truly is, unless the two are at the very same point. It feels a ripple that isn't its own, from its true direction, just while it's between the ripple's front and its tail. At the front's very edge, rounding decides.
- It's only tested that the estimate is a good one, that each wake begins at its beetle, that ripples spread as they should, and that the rest of a beetle's thinking makes no use of its true position.

**Growing hungrier never makes a beetle prefer a more central place.** What it prefers is its wish, which is the way and speed that it wants to swim, and "inward" is by its own estimate.
- It's proved that more hunger never makes it aim deeper in the raft or gives it a stronger urge inward, and that more fear never makes it aim less deep. Halfway in, a starving beetle's urge is always outward, and a full one's is inward.
- It's proved that in a step a beetle only thinks in its turn, perhaps swallows, and swims, unless it's taken. Its hunger comes from the food that it holds, and changes nothing in a thought but its wish.
- It's proved that more hunger never makes that wish more inward, beyond 0.01 cm/s of rounding, so long as the numbers are ordinary. For example, no other pull may be over 300 cm/s.
- It's only tested that the numbers are ordinary, that fear reaches the wish, and that a beetle swims as it wishes.

**Each crumb is eaten once, and its whole value goes to the beetle that reached it.** A midge counts as a crumb.
- It's proved that a crumb is eaten when it drifts to within 1.3 cm of a beetle that has room for all of it. It goes to the nearest such beetle, or in a dead heat to the lowest numbered. What a beetle holds changes in no other way, unless it digests or is taken.
- It's proved that a crumb that nobody eats only drifts, and stays whole until it sinks at 40 seconds. No crumb is on the water twice, and one that has gone never comes back. All the food that ever came in is afloat, in a beetle, burned, or lost by sinking or to a pike.
- Where crumbs land, how they drift, and how often a beetle digests are only tested.

**No beetle ever holds more than 200.**
- That's proved, whatever the viewer does. So is the rule that a crumb within a beetle's reach is left afloat only if it would take that beetle past 200.

**The conditions and the dye do as they say.**
- It's proved that with midges at None no step raises the number of crumbs afloat, and that at any setting no step raises it past 200. Bread is dropped as far as there's room under 300, and there are never more crumbs than that.
- It's proved that setting the number of pike leaves just that many hunting, and that a step doesn't change it. Only a beetle at a hunting pike's snout is taken.
- It's proved that dropping bread, slapping, resizing and changing the conditions don't by themselves change any beetle, the food that it holds, or a crumb that's afloat.
- It's proved that dye at a point adds just the beetles that are nearer than 5 cm to it. When the dye is told of a step, each dyed beetle that was taken leaves the group, and is counted once.
- It's only tested that the dye is told of every step, and that a drag dyes along all of its way. The midges' rates, "Start again", and how pike come, go, hunt and take a slap are only tested too.

**Watching never changes the pond.**
- It's proved that zooming, moving the picture, following, and making room for the panel change nothing but the view and the followed beetle's chart. Dyeing and washing off change nothing but the dye.
- It's proved that the pond's next step is the same whatever the view, the dye and the record are. The dye and the record also make no difference to what a tool or a button does to the pond or the view.
- It's only tested that a frame takes the same steps either way, and that opening the panel does nothing to the pond.

**The record counts each meal and each beetle taken exactly once.**
- It's proved that in a step the totals gain one meal for each crumb that's eaten, and one loss for each beetle that's taken, however many pike strike it. Nothing else but "Start again" changes them. The record sees each step once, and its last minute is just what the totals gained in the last 3,600 steps, or since the start.
- It's only tested that each is put down to the rim or the middle, and that the chart has the right points and marks.

**The followed beetle's card is true to it.**
- It's proved that the amount kept for the card is just what the living beetle holds, and that the hunger goes with it. Once the beetle is taken, telling the card of a step changes neither.
- It's proved that the card's chart is left as it was by any tool or button, unless the viewer picks another beetle, lets go or starts again. Any other beetle starts a new chart, even the newcomer that has a taken beetle's number. When the chart is told of a step, no point changes, and the oldest goes only to make room, once there are 240.
- It's only tested that the chart gains a point a second, and that a frame does nothing else to it.

**Nothing else is proved.**
- No proof covers the page. Tests check that a tap lands where it's aimed, that a button sets what it names, and that a followed beetle stays in sight. They also read back the figures and the picture.
- What comes of the rules is only tested. Rafts hold together, swirl, sort themselves by hunger, regroup after a slap, and stay apart with Usual midges. Strays come back, and nearly all the meals and catches are at the rim.
- The tests emulate the GPU and the phone, so nobody has measured the frame rate or tried a pinch on real ones.

## The other rules

### The pond

- The pond takes the window's shape, and every visit begins with the same pond, Usual midges and one pike.
- A beetle is 0% hungry when it holds 100 or more. It still eats a crumb that it bumps into if there's room, and burns the excess faster. Nobody starves to death.
- A beetle that holds 170 leaves a crumb worth 55, and doesn't top up to 200. Crumbs that are reached together are offered in the order that they fell, and a beetle that leaves a large one may still eat a smaller one.
- For each beetle that's taken, a starving newcomer sets out from the bank. A pike may leave the picture.
- Fear makes a beetle prefer a deeper place for a while. After a slap, a raft is often in two or three parts for half a minute, and now and then for over a minute.
- A lone beetle swims faster and straighter until it meets others, usually within half a minute. A small party far from every raft may wander for minutes.
- Faint ripples carry from one raft to the next. They keep large rafts apart, and bring small ones together.

### The tools

- **Crumbs** drops bread at a tap or along a drag. The page says briefly when there's no room for some of it.
- **Slap** scatters a raft into looping sparks, or drives off a pike. A right click slaps with any tool.
- **Follow** picks a beetle, and shows which bodies it senses and where it thinks that the middle is. Its card says how much it holds, and charts its hunger against its place for the last four minutes.
- **Dye** adds beetles to the one dyed group, at a tap or along a drag. It lasts until the beetle is taken, or until "Wash off" empties the group and its figures. A newcomer is undyed.
- A press is a tap if it moves less than 26 pixels in all. A tool's hint goes once that tool has been used.
- Crumbs or a slap end a pause, and the other tools work within it. You can also fast forward, turn off the colors, and fold the heading down to its title.
- The arrow keys aim, and move the picture when they reach its edge. `X` uses the tool there.

### The picture

- Scrolling or pinching zooms the pond, and never enlarges the page. If a browser is set to enlarge every page regardless, a pinch on the water undoes that, and then zooms the pond again.
- A followed beetle is kept in the middle of the window, or at the nearest spot that has room. The keys act at that spot until the arrows move them.
- At the zoom that Follow chooses, that beetle is clear of the panel, the card, the heading and the toolbar for at least 95% of the time. Unless it bolts or you move the picture, it's never hidden for over 3 seconds.
- The picture may show water beyond the bank to keep it there, but all the way out is still the whole pond.
- If the beetle is taken, the picture rests where it is. Within 5 seconds of closing the card, it's the whole pond again.
- A paused picture keeps the last three seconds' trails, wherever it's moved.

### The Experiment panel

- Its times are the pond's. The pond and the tools keep working while it's open. Tab goes through it, while the arrows go on aiming. Escape closes it whatever was last clicked, but if the help is open, Escape closes only that.
- While it goes on below what shows, a "More" button in its corner scrolls to the end.
- Conditions take effect at once, and beetles learn of them only by their senses. Midges are None, Few, Usual or Swarm, and fall at 0, ½, 1 or 3 times the usual rate.
- There are 0 to 3 pike, and each hunts and is driven off by itself. An added one swims in from outside the picture. The last to come is the first to go, and it stops hunting at once and swims away.
- The record is kept from the start, even with the panel closed. Its chart has a point a second for the last five minutes, of the mean hunger at the rim and in the middle, and the share of living dyed beetles that are at the rim. A line has a gap where there's nobody to measure.
- Each change of conditions is marked on the chart with its new setting, but choosing the same one again isn't.
- The figures give the last minute's meals and beetles taken at the rim and in the middle, and how many dyed beetles are alive, at the rim, and taken. Like the heading and the card, they're refreshed about every 0.4 seconds.
- Here and in the heading, rim and middle go by each beetle's own estimate, so a stray counts as at the rim.
- "Start again" brings back the opening pond at time zero, with as many pike as are chosen. It clears the food, ripples, trails, dye, figures and record, stops following, and zooms out. It keeps the conditions, any pause, fast forward, the colors and the tool.

## Known limits

- Every beetle counts as at the rim for the first second or so. That lasts through a pause after "Start again".
- A midge is worth 75 or more, so a beetle that holds 126 eats none, and few ever reach 200.
- The limit of 200 crumbs, which counts those out of sight, holds Swarm to about 2.3 times Usual.
- With None, the rafts run together within minutes, and part again a couple of minutes after you choose Usual. They also merge after most of an hour of Swarm.
- A slap on the very tip of a pike's tail doesn't drive it off.
- A right click does nothing while the left button is held, though the help says that it always slaps. A middle click uses the tool.
- A finger that slides 16 pixels and back has moved too far for a tap, so Follow picks nobody.
- Holding a switch's key, such as `P` or `E`, flips the switch at every repeat.
- On a phone, "More" brings "Wash off" under the finger, so a second tap loses the dye for good.
- Quick changes of conditions each take a row above the chart, and can push it out of sight.
- The picture returns to a followed beetle after a drag.
- An added or removed pike can be seen to appear or vanish while the picture shows water beyond the bank.
- While the pond runs, water that has just come into view takes a moment to fill with trails.
- Turning a paused phone can leave most of the rafts out of the picture until the pond runs.
- Fast forward is slower under 30 frames a second, and at 10 it's no faster than usual.
- Phones under 360 pixels wide, large text and high-contrast colors aren't catered for.

## The code

The code is in site/src, with each file's tests beside it.

- pond.stet steps everything on the CPU, and knows nothing of drawing. Start at `Pond.step`, whose claims are listed by rule. Its parts are in pond/, where rules.stet spells those claims out.
- beetle.stet joins up a beetle's mind. larder.stet accounts for the food, and what a beetle holds is its reserve.
- world.stet joins the pond to the dye, the record, the followed beetle's diary and the viewpoint.
- app.stet is the page. controls.stet turns presses and keys into requests to the world, and experiment.stet is the panel.
- art/ has the shaders, starting from picture.stet. They draw the ripples that the beetles feel.
- proofs/ has lemmas and invariants, and helpers/ has what the tests share.

The least change sends the beetles down other paths, so some tests judge many rafts together. If one fails, try more seeds against the usual figures in its comments before you move a limit.

The page uses Stet's look, icons, dialog, toasts, tooltips, shortcuts and extra/gestures. It leaves extra/zoomable, which scales markup, since the canvas has to be drawn afresh at each zoom. The Experiment panel isn't a dialog's sheet, since that would block the pond. Its figures aren't an extra/data_table, since there's nothing to sort.
