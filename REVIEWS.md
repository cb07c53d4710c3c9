# Reviews

## 2027-01-08, of f64e06c

I tried the page in Chromium with a software GPU: strokes by mouse and finger that meet a key, a second finger, the New valley question or a lost GPU; drifts on the tip and on ridges; Escape; two new valleys in a row; random steps; and tablet windows. In a native build I ran 250 years at −2, 0 and +4 °C and on Auto, tipped a boulder on every cell, and made 1,836 random touches over 1,500 years. The random run kept the ice's accounts, the drift's 5 meters, every boulder, the rule for setting one down, and bare ridges. Every loose boulder came to rest, and the snow line's dot stayed within 5 meters of the true height. I didn't try a real GPU or touch screen, or go over the countdown and the tour beyond reading them.

Each case starts paused in year 102, in a window of 960 by 600. Places are in meters east and south of the north-west corner, and a pixel is 10 meters.

### Bugs

1. **An arrow key, while the mouse or a finger is down, paints a line that nobody drew.**
   - Input: with Snow, press the mouse at (1,000, 5,500) and keep it still. Press Up once, and let go.
   - Right answer: at most one tap's drift, at that place. "A drift settles only where Snow was painted" must always hold, and an arrow only aims unless Space or Enter is held.
   - What it did: laid a drift and a storm 4.6 km long, from there to the crosshair in the middle of the map. With Rubble, it tips 316 boulders where a tap tips 10, and so does a finger while the map has the focus. Partway through a stroke of Rubble, one Up tipped about 590, out to the crosshair and back. None of this can be taken back.

2. **A line of snow from the tip makes the readout say that the glacier's ice is still.**
   - Input: with Snow, drag from (8,150, 2,850), just behind the tip, to (8,900, 2,875). Then press Slow for half a second.
   - Right answer: the ice still moves forward at about 131 m a year, as it read a moment before. The glacier's flow hasn't changed, and SPEC.md's whole aim is to show that a shrinking glacier flows forward. Nor has the tip paused: it has just jumped 750 meters, and melts most of the way back within the year.
   - What it did: "The glacier is shrinking. The ice is still, 0 m a year", for as long as it stays paused. On Slow, it said "The tip has paused, so the rock that arrives piles into a ridge", with the ice at 9 m a year. The ice's speed stays near 10 for seven months.

3. **A stroke goes on while there's no picture.** This one is minor.
   - Input: with Rubble, drag from (1,000, 5,500) to (1,200, 5,500) and keep the button down. Lose the GPU. While "This page needs WebGPU." shows, drag on to (4,000, 5,500) and let go.
   - Right answer: no more boulders, since README.md says that a touch does nothing while there's no picture.
   - What it did: 186 more were there when the picture came back.

### For the owner to decide

- **Should a boulder's years at rest count as traveling?** Blue slate no. 221, at (9,020, 3,150) on the ridge of year 55, "came 6.7 km in 48 years, and has lain here for 45 years". Draw Snow over it and play for two years. It's still in that ridge, but now "came 6.7 km in 94 years, and has lain here for 1 year". The same sum is used when the glacier comes back for a boulder.
- **May the ice lift a boulder onto a bank that has a film of ice?** Answer 2 and its proof only cover bare ground. In an untouched valley, in year 257, boulder no. 4,236 rose 8 meters onto a bank with 8 cm of ice, and was set down three months later. That was the only one left over 5 meters up in 250 years. With random painting, carried boulders rose by up to 71 meters in a month.
- **Will the exhibit run on an upright tablet?** At 768 by 1024, the opening view cuts off the tip and both dated ridges. They have no signs, so the tour would skip them, and Zoom out and Show all are disabled. A visitor has to pan to find them.

## 2027-01-08, second review, of 1b9601e

I looked where the review above didn't, in Chromium with a software GPU and emulated fingers. I tried pinches on the panels, picking a boulder out of a ridge, a view that changes during a stroke, two mouse buttons, the slider by finger, a new valley while paused, and eleven window sizes. I ran a countdown through to its new valley, the tour for seven minutes in each of three windows, and one valley to year 6,466, whose picture and signs were still right. In a native build I ran 7,300 years on Auto, and 3,900 with the slider moved at random. In the second of those, the ice always read as moving forward, and Snow line and Stripe always had a place. I didn't try a real GPU or touch screen, or go back over the three bugs above, whose code hasn't changed.

Cases start as above: paused in year 102, in a window of 960 by 600, where a pixel is 10 meters.

### Bugs

1. **A pinch on a panel zooms the whole page, and leaves the next visitors with no controls.**
   - Input: put two fingers on the readout, at pixels (714, 80) and (794, 80), and spread them to 200 pixels apart. Then leave the page alone.
   - Right answer: after two minutes it's back to "the opening view", as README.md says under "It looks after itself". The page itself tells visitors to pinch to zoom, so some will do it on a panel.
   - What it did: the browser zoomed the page 1.6 times. The dock, the zoom buttons and the corner for cards and stories were all off the screen. They stayed off after the two minutes, and after a countdown had started a new valley. Over half of the countdown's notice was cut off, and the tour opened its card out of sight. Pinching the map doesn't undo it. Pinching in on the readout does, but nothing says so.

2. **Touching a boulder on a ridge often shows the route of another that's buried under it.**
   - Input: with rose quartz, drag along the ridge of year 98, from (8,520, 2,400) to (8,500, 3,300). Click the pink boulder at (8,510, 3,190). To see it plainly, scroll all the way in at (8,500, 3,000), and click the middle of any large pink one.
   - Right answer: a story of rose quartz. SPEC.md says that "touching any boulder shows the route it took", and README.md that "a touch chooses the boulder that's drawn under it".
   - What it did: "Blue slate, no. 689". Zoomed right in, in year 103, 33 of 70 clicks well inside a pink boulder told of blue, green, gold, gray or red rock, often one that couldn't be seen at all.

3. **Turning the screen during a stroke paints a line that nobody drew.** This one is minor, and is like the first bug of the review above, but needs no keyboard.
   - Input: with Snow, slide a finger from (2,500, 5,600) to (2,700, 5,600) and keep it down. Turn the window to 600 by 960. Move the finger one pixel, and lift it.
   - Right answer: the 200-meter drift, and at most a dab where the finger now is. "A drift settles only where Snow was painted."
   - What it did: painted a drift and a storm about 4 km long, over the mountains and onto the glacier's tongue. With Rubble, the same moves tipped 305 boulders.

### For the owner to decide

- **Is it a pinch if one finger lands on a panel?** With one finger on the dock's top edge and the other on the map just above it, spreading them zoomed nothing and tipped 126 boulders. That can't be taken back. But it's also what lets one child paint while another has a finger on the dock.
- **Should rock from the western cliffs reach the glacier?** Tap Rubble at (1,250, 3,600), just above the ice. After 300 years, 117 of its 190 boulders are caught in a pocket of ice at (1,300, 3,650). One says "It has come 0.1 km in 192 years, and is still riding the ice." From (1,025, 3,765), none of the 190 went down the valley, so that tap draws no stripe.
