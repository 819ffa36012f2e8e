# Reviews

## 2027-01-09, of commit 5abd9dc
There are two bugs, both in how the gardener's moves reach the soil. Nothing that's proved was seen to fail. A place is a column and a row of the soil, in the first orchard.

### Bugs
**1. A drag with Fertilize stops pouring while it runs near the surface or the bedrock.**
- **Input.** In a window of 1024 by 600, at 60 frames a second, pause. Drag from 200, 3 to 800, 3 in two seconds, which is 120 moves of five pixels.
- **Right answer.** Pellets all along the drag, since it's all in the soil and README.md says to fertilize "by dragging in the soil". A few may scatter into the sky and miss. The same drag along row 30 leaves an even trail, of 202,500 grains.
- **What it did.** A few pellets fell in the first 50 columns, none in the next 550, and the usual handful at the lift: 24,000 grains in all. Along row 277 it put down one pellet, and no more until the lift. Nothing says that it has stopped.
- On the CPU, with one pellet for each of those moves, rows 1 to 5 and 275 to 279 got from 1 to 12 of the 120. Rows 6 and 274 got them all. At the closest zoom, five rows are 120 pixels. Most of the page's tests run at ten frames a second, so try this one at 60.

**2. After the window shrinks, one step of the marker cuts a trench across the orchard, out of sight.**
- **Input.** In a window of 1024 by 600, pause, press L 30 times, and press C. Make the window 512 by 800, and press Shift+J once.
- **Right answer.** A cut of one step, 16 pixels to the left, from a marker that can be seen. That's what the key does at any other time, and a cut can't be undone.
- **What it did.** The marker stayed at 992 pixels across, outside the window. The one key then dug a trench from the orchard's right edge to about column 630, through the roots of Mission and Sonora. That's nearly 400 cells, all beyond the window's right edge. Threads fell from 37,977 to 37,614.

### For the owner to decide
- **Undo may leave most of a pour behind, if it's among the roots.** README.md says that what the tips have dug up stays. Half a minute into the orchard, I poured 180,000 grains in two seconds, from 300, 100 to 480, 100. Undo gave back 155,921 after 3 seconds, 131,281 after 10, and 70,922 after 29. Along row 50 it gave back 30,815 after 29. The note doesn't say that any stayed, or why. Should it?
- **Fertilizer in the far corners is hardly used.** README.md says that it's slower there. Of 15,000 grains at 20, 265, there were 14,468 left after five minutes.
- **On a small phone on its side, the panels cover each other.** At 568 by 320 the ledger hides the names on Carmel's and Marcona's signs, and Undo's note hides the ledger's "from you". At 667 by 375 the ledger only clips the tops of those signs.

### What else I tried, and found right
- **Undo, on the page:** after a pinch, a canceled touch, a change of tool in mid-drag, a lift over the toolbar, and a minute in a hidden tab. Z and Shift+K do nothing behind About. A paused pour of 9,015,000 grains on one spot among the roots all went back, and left the ledger as it began.
- **The proved rules, on the software GPU:** a pour, a trench, shade, Hurry and Undo together. The total was right to the grain, and all four trees' books balanced and added up to the ledger's Trees.
- **The picture,** in five sizes of phone with a card and the note open, and a lost GPU with About open.
- **Long runs, on the CPU:** left alone for 15 minutes, each tree of the first and fourth orchards dropped at least 30 almonds in every five. Each tree of the first, fourth and fifth sold from 76% to 93% of its crop in two minutes of shade. Behind a trench that was dug every 20 seconds, Marcona kept four fifths of its crop.

I didn't try a real GPU or a real screen reader.
