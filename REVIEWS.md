# Reviews

## 2027-01-09, of af2d045

Two bugs, both in the page. None was found in the brief's three rules, the limit of 200 or the card's amount.

### Bugs, worst first

**1. Zooming in a pause cuts the sparks down to a rectangle.**
- Input: at 800 by 500, wait 5 seconds, and press `2` and `X` to slap the central raft. Press `P` 0.9 seconds later, then `I` four times, and `O` four times.
- Right: the same picture as before the zoom, a round burst in which each spark ends at its beetle. The pond hasn't moved, and a pause is how a viewer looks closely at the brief's "looping sparks".
- Seen: a bright, hard-edged rectangle of blurred sparks, about 160 by 100 pixels, in the middle of a ring of beetles that it doesn't touch. Every trail outside it is gone, and it stays so while paused. Following a beetle in the pause (`3`, `X`, and `0` two seconds later) does the same, and sliced off the top half of the burst.

**2. Escape doesn't close the Experiment panel once the viewer has clicked outside it.**
- Input: at 1000 by 700, click "Experiment", click the water to drop crumbs, and press Escape. Or open the panel, click "Dye" in the toolbar, and press Escape.
- Right: the panel closes. README.md says that the tools keep working while it's open, and that "Escape closes it".
- Seen: nothing happens, and the panel stays open. Escape works again after a click on one of the panel's own buttons.

### For the owner to decide

- **Should a beetle top up to 200?** The ticket says that it "stops eating at 200", but it leaves any crumb that won't fit whole, as README.md says. A midge is worth 75 or more, so a beetle that holds 126 eats none. After ten minutes of Swarm with three pike, 166 beetles held over 125, and none held 200.
- **Should starving rafts stay apart?** With None, at a window of 16 to 10, the five rafts are three after two minutes. At five minutes, 487 beetles are in one hollow sprawl across the pond. Two other shapes of window merged too. Five rafts were back two minutes after choosing Usual. They also merge under Swarm, to two after 50 minutes, but were still five after an hour of Usual with one pike.
- **Is Swarm heavy enough?** It's at the limit of 200 crumbs over half of the time, so in ten minutes it dropped 6,080 midges to Usual's 2,654. That's 2.3 times as many, and not 3. A quarter or more of those 200 have drifted out of the picture.
- **Should "Wash off" come up under "More"?** At 390 by 800 and at 800 by 390, a tap on "More" scrolls "Wash off" to the same spot. A second tap there washed off 17 dyed beetles, with no way back. That took a gap of half a second or more, and a quicker tap did no harm.
- **Should the opening pond have a middle?** Every estimate starts blank, so for over a second all 490 beetles count as at the rim. After "Start again" in a pause, the heading says "Nobody" is in the middle, and dye on the central raft's middle reads "14 alive, 14 at the rim".
- **Should quick changes push the chart down?** Each takes a row above it. After 16 changes a second apart, a phone's panel shows only their labels until it's scrolled.
- **Should a held key repeat a switch?** Holding `P` or `E` flips the pause or the panel at every repeat.
- **Do smaller phones matter?** The panel covers the foot of the follow card at 320 by 568 while a hint shows, and half of it at 320 by 454. The ticket's two sizes are clear.

### What was tried

- The page in Chromium, with a software GPU: 23 window sizes with the card and the panel open, the help's keys, a drag that ends on the toolbar, "Start again" in a pause, and 150 random steps. Nothing panicked.
- 120 taps of Crumbs on a followed beetle, in a Swarm with three pike. The card never went over 198, its hunger always matched its amount, and the last minute's figures matched the heading's.
- An hour of the pond in each of five mixes of conditions and window shape, and a phone turned four times.
- Five minutes of constant bread, slaps and resizing. In 147,000 thoughts, the numbers were always ordinary, more hunger never wished further in, and no beetle held over 200.
- Seven slips planted together in a copy, such as a choice of pike that's ignored, a dab in the wrong place, and fear turned upside down. `stet prove` still passed, so README.md now says that those parts aren't proved. The tests weren't run on that copy.

## 2027-01-09, a second look, of 384b2e0

Two more bugs, both in the page, and none in the pond's rules. The code hasn't changed since the review above, so its bugs and questions are still open.

### Bugs, worst first

**1. On a phone, a pinch on the follow card can leave the viewer with no way back to the toolbar.**
- Input: at 390 by 800 with a touch screen, follow a beetle, and choose Crumbs. Spread two fingers on the card's chart twice, to read it, which enlarges the whole page 2.6 times. Drag the card until its ✕ shows, and tap that. Then pinch to zoom out.
- Right: the toolbar can be reached again. README.md says "Scroll or pinch to zoom", and a phone has no keys to use instead.
- Seen: the screen has only water, with no toolbar, heading or card. Pinches, drags and a double tap all leave the page enlarged, and so does turning the phone. That leaves a reload, which loses the pond, the dye and the record. If the tool is still Follow, a tap brings back a card that can be pinched. A pinch on the panel's chart enlarges the page too. This was in Chromium's emulation of a phone, and not on a real one.

**2. Picking the beetle that's already followed wipes its chart.**
- Input: at 800 by 500, wait 5 seconds, and press `3` and `X`. After 90 seconds press `P`, wait 3 seconds for the picture to settle, and press `X` again.
- Right: nothing changes, since it's the same beetle and the viewer never stopped following it. Its loop on the chart takes minutes to draw.
- Seen: the card still says "Beetle 99" and "Holds 95 of 200", but its 90 seconds of chart are now one dot, and can't be brought back.

### For the owner to decide

- **Should a followed beetle stay clear of the panel?** At 800 by 390 with the panel open, one from the top right raft was behind the panel for half of three minutes, and once for 59 seconds on end. At 390 by 800, one from the bottom left raft was behind or below it for half of the time, and one from the central raft for a fifth.
- **Should a drag look around while a beetle is followed?** Follow's hint says "drag to look around". But after a drag of 350 pixels in a pause, the picture was back on the beetle within two seconds, with the button still held.
- **Should a slap on the tip of the pike's tail drive it off?** It's 30 cm long. Slapped 29 cm behind its snout as it stalked, it still took a beetle in 7 hunts of 8. Slapped at 0, 15 or 27 cm, it took none.
- **Should turning a paused phone keep the rafts in sight?** From 390 by 800 to 800 by 390, four of the five are partly or almost wholly out of the picture, and "show the whole pond" doesn't show them.
- **Should fast forward work on a slow device?** It's three times as fast at 30 frames a second, twice at 20, and no faster at 10, and nothing says so.
- **What should odd presses do?** A right click does nothing while the left button is held, though README.md says that it "always slaps". A middle click uses the tool. With Follow, a finger that slides 16 pixels and back picks nobody, though it's never 26 from where it began.
- **Do high contrast and large text matter?** With the system's light high-contrast colors, the charts are pale gray on gray, the three lines of the record's key are all black, and the heading's color ramp is gone. With 24-pixel text at 1366 by 650 and the panel open, the card runs off the window and into the toolbar.

### What was tried

- The built site in Chromium, by raw mouse, touch and key events, with the GPU's drawing off: two buttons at once, a press that slips onto the toolbar, a trembling finger, a capital `P` and Ctrl+P, Tab through the panel, and the help over the panel. No press stuck.
- In a test's tab: three fingers, two that meet and cross, a huge turn of the wheel, and 10 to 144 frames a second. The card, the dye and the figures came through a lost GPU, and through ten minutes in a hidden tab. Nothing panicked.
- Twenty minutes of the pond in each of four mixes, including Few with two pike, and a window of 32 to 9. Checked each second, no beetle was beyond the bank. Each of the 490 went in to the middle at least six times, and typically every two minutes with Usual. At least 97% of the meals and 95% of the catches were at the rim, and only 2 of 286 catches were newcomers in their first 30 seconds.
