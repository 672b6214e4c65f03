# Reviews

## 2027-01-09, of af2d045

Two bugs, both in the page. None was found in the brief's three rules, the limit of 200 or the card's amount.

### Bugs, worst first

**1. Zooming in a pause cuts the sparks down to a rectangle.**
- Input: at 800 by 500, wait 5 seconds, and press `2` and `X` to slap the central raft. Press `P` 0.9 seconds later, then `I` four times, and `O` four times.
- Right: the same picture as before the zoom, a round burst in which each spark ends at its beetle. The pond hasn't moved, and a pause is how a viewer looks closely at the brief's "looping sparks".
- Seen: a bright, hard-edged rectangle of blurred sparks, about 160 by 100 pixels, in the middle of a ring of beetles that it doesn't touch. Every trail outside it is gone, and it stays so while paused. Following a beetle in the pause (`3`, `X`, and `0` two seconds later) does the same, and sliced off the top half of the burst.

**2. Escape doesn't close the Experiment panel once the viewer has clicked outside it.**
- Input: at 1000 by 700, click "Experiment", click the water to drop crumbs, and press Escape. Or open the panel, click "Dye" in the toolbar, and press Escape.
- Right: the panel closes. README.md says that the tools keep working while it's open, and that "Escape closes it".
- Seen: nothing happens, and the panel stays open. Escape works again after a click on one of the panel's own buttons.

### For the owner to decide

- **Should a beetle top up to 200?** The ticket says that it "stops eating at 200", but it leaves any crumb that won't fit whole, as README.md says. A midge is worth 75 or more, so a beetle that holds 126 eats none. After ten minutes of Swarm with three pike, 166 beetles held over 125, and none held 200.
- **Should starving rafts stay apart?** With None, at a window of 16 to 10, the five rafts are three after two minutes. At five minutes, 487 beetles are in one hollow sprawl across the pond. Two other shapes of window merged too. Five rafts were back two minutes after choosing Usual. They also merge under Swarm, to two after 50 minutes, but were still five after an hour of Usual with one pike.
- **Is Swarm heavy enough?** It's at the limit of 200 crumbs over half of the time, so in ten minutes it dropped 6,080 midges to Usual's 2,654. That's 2.3 times as many, and not 3. A quarter or more of those 200 have drifted out of the picture.
- **Should "Wash off" come up under "More"?** At 390 by 800 and at 800 by 390, a tap on "More" scrolls "Wash off" to the same spot. A second tap there washed off 17 dyed beetles, with no way back. That took a gap of half a second or more, and a quicker tap did no harm.
- **Should the opening pond have a middle?** Every estimate starts blank, so for over a second all 490 beetles count as at the rim. After "Start again" in a pause, the heading says "Nobody" is in the middle, and dye on the central raft's middle reads "14 alive, 14 at the rim".
- **Should quick changes push the chart down?** Each takes a row above it. After 16 changes a second apart, a phone's panel shows only their labels until it's scrolled.
- **Should a held key repeat a switch?** Holding `P` or `E` flips the pause or the panel at every repeat.
- **Do smaller phones matter?** The panel covers the foot of the follow card at 320 by 568 while a hint shows, and half of it at 320 by 454. The ticket's two sizes are clear.

### What was tried

- The page in Chromium, with a software GPU: 23 window sizes with the card and the panel open, the help's keys, a drag that ends on the toolbar, "Start again" in a pause, and 150 random steps. Nothing panicked.
- 120 taps of Crumbs on a followed beetle, in a Swarm with three pike. The card never went over 198, its hunger always matched its amount, and the last minute's figures matched the heading's.
- An hour of the pond in each of five mixes of conditions and window shape, and a phone turned four times.
- Five minutes of constant bread, slaps and resizing. In 147,000 thoughts, the numbers were always ordinary, more hunger never wished further in, and no beetle held over 200.
- Seven slips planted together in a copy, such as a choice of pike that's ignored, a dab in the wrong place, and fear turned upside down. `stet prove` still passed, so README.md now says that those parts aren't proved. The tests weren't run on that copy.
