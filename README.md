# The Glacier's Conveyor

This is an exhibit for a mountain visitor center. It shows people that a shrinking glacier still flows forward. The glacier is seen from above, where five streams of ice merge and squeeze around a valley's corners. They draw fallen rock into long stripes, and leave a curved ridge wherever the glacier's end pauses. Visitors paint snow, change the climate, tip colored rubble from the cliffs, and touch any boulder to see the route that it took.

## Running it

You need Stet, and a browser that has WebGPU.

    stet run      # serves it at http://127.0.0.1:8080
    stet prove    # proves the claims, in about two minutes
    stet test     # takes up to half an hour, since the page's tests draw in software

## A first visit

Open the page in a wide window. The controls are in the dock, at the bottom.

1. The years are already passing, so press **Pause**. To go back to the beginning, press **New valley**, which is the round arrow, and then **Start**.
2. Look at the readout, at the top. It's year 102, and the ice moves forward 132 m a year while the glacier's end melts back 54 m a year.
3. Touch the sign that says **Ridge, year 98**. Its card explains the ridge, and says that the ice left it 4 years ago.
4. Touch one of the blue boulders in that ridge. A yellow line shows its route from the cliff, and its story says how long that took.
5. Drag right across the ice, a little way up the valley from the **Snow line** sign, to tip a line of pink rubble. Press **Slow**, and watch the ice carry it away.
6. Slide the climate all the way to **Colder**, and press **Fast**. Within a few seconds, the readout says that the glacier is growing.

## The rules

### The middle, the tip and the front

The map is a grid of 50-meter **cells**.

- The **middle** is a line down the main valley, from its head to the map's edge. Places along it are counted in **steps** of 50 meters.
- The **tip** is where the unbroken ice along the middle ends, however thin that ice is. The Tip sign, the ridges' dates and a story's comparison go by the tip.
- The **front** is where the ice along the middle is first under 15 meters deep, as each month leaves it. The readout's speeds and headline go by the front, though they call it the tip.

### What must always hold

The first four are from SPEC.md.

1. The ice always equals what fell minus what melted.
2. No boulder disappears. That holds for the life of a valley, so old ridges are never buried.
3. Ice moves only toward a lower ice surface.
4. A carried boulder is set down only where the ice beneath it is gone.
5. The ice never lifts a boulder onto bare ground that's higher than the surface that it's leaving.
6. Visitors' rock, storms and drifts go only where they drew.
7. A drift never takes ice away, or tops a cell up past 5 meters.
8. A story never counts a rest as travel.
9. A ridge's sign is true. The tip paused there and left in that year, and no ice has covered the place since.
10. Signs, cards and the tour never change the ice or a boulder, or delay the countdown.

### The controls

- With **Rubble**, a tap starts a rockfall in the color that's picked, and a drag tips a line of boulders.
- With **Snow**, a drift settles under the finger, and a storm goes on snowing around it. A dry ravine can grow a tributary of its own.
- With **Look**, a drag pans the map.
- With any tool, a touch on a boulder opens its story, and a touch on a sign opens its card.
- The climate slides colder or warmer. On **Auto** it warms in stages, and then cools and starts again. The years can be paused, slowed or hurried.
- **New valley** asks first. It turns Auto back on, and keeps the speed, the tool, the view and the Signs switch.
- A scroll or a pinch zooms the map, and a bar beside the zoom buttons shows a round distance. A finger on a panel is never half of a pinch, so that one child can paint while another uses the dock. No touch on the screen zooms the page itself, wherever it lands, though the browser's keys still do.
- By keyboard, Tab goes to the map and the arrows aim a crosshair, finely with Shift. Space or Enter touches, and draws while it's held. Aiming past the window's edge pans. A key that's pressed with Ctrl, Alt or Command does none of that. The crosshair keeps its share of a window that changes size.

### Strokes

A stroke follows only the finger, mouse or key that began it.

- There's one at a time. While it's under way, any other key or pointer uses no tool, though the arrows still aim, and a second finger on the map still makes a pinch of it.
- It uses whichever tool and rock are in hand at each moment.
- If anything else zooms or pans the map under it, it skips to the place that's now under it, with no line between.
- It ends if the window changes size, and a key's stroke ends if the map loses the focus. One that hadn't moved by then does nothing.
- A finger that has panned with Look paints nothing until it has lifted, even if the tool is changed.
- None begins while there's no picture, though one that's under way may go on.

### Drifts

Wherever Snow paints a storm, a **drift** settles at once, at every speed and while paused. A touch that starts no storm lays no drift.

- Each cell whose center is within 120 meters of the tap or stroke is topped up to 5 meters of ice. A stroke's rim may be 15 meters out, either way. A cell with 5 meters or more is left alone, so going over a drift again adds nothing.
- The drift shows in the next picture, as white snow with a shaded rim, so its shape is plain to see through the cloud. That look covers any thin ice that the stroke crosses, though not deep ice. It goes as the drift melts, or else fades over six years.
- A drift is ordinary ice, which counts as fallen snow, and flows and melts with the rest. So even while paused, the boulders there are riding it, a ridge whose step it covers loses its sign, and the tip moves on if the drift joins it.

### The readout

The ice's speed is measured 400 meters behind the front, and the speed that's given for the tip is the front's mean over two years. The headline goes by those two. The glacier has only reached the map's edge once its front has.

So laying a drift changes neither speed, and thin ice ahead of the front never counts. Snow that a storm goes on to pile 15 meters deep does, so a storm on the tongue can slow the retreat or turn it for a while.

### Boulders and their stories

A carried boulder that meets a bare bank stays aboard and goes on along it, until the ice melts from under it. It may go over the tip or the side onto bare ground that's no higher, and the ice may lift it onto a bank that has any ice on it.

A touch chooses the boulder that's drawn on top at that point, or either neighbor near a rim. Where none is drawn, it chooses the nearest in reach. The **story** shows the route that it took, how long that was, and how far the tip has melted back or advanced since it fell. Escape, the Signs switch and a touch on bare ground all leave a story open.

A **rest** begins when a boulder comes to rest on bare ground, and lasts until it's over 50 meters from that spot, even if snow or ice nudges it meanwhile. The month that takes it that far is the rest's last, and a boulder that's caught in a pocket of ice is still riding. The years of travel leave out every rest, and "has lain here for" gives the whole of the present one.

### Signs and cards

A sign points at each of these places, unless that's missing or out of view:

- **Tip** points at the tip, unless the ice reaches the map's edge.
- **Snow line** points where the ice along the middle first drops below that line.
- **Stripe** points at a colored stripe that's riding the ice.
- A sign such as **Ridge, year 153** points at each dated ridge, on the last step that had ice.

A ridge is dated in the month that the tip melts back from a place, if for the 15 years before, the tip was never beyond that place nor over 150 meters short of it, and ten boulders are on the ground within 300 meters. That goes by the tip as each month leaves it, and the map's edge never counts.

Once ice covers the ridge's step again, its sign is gone. Any ice counts, even a painted patch, so there's no sign if the glacier only breaks higher up and leaves ice lying there. The place only earns another by meeting the rule again. A tip that wavers as its pause ends does that: if it melts back a step, covers that step a month later and then leaves for good, the ridge is dated with the later year.

Signs stay upright, never cover each other, a panel or the countdown, and keep off the tip and ridges as far as they can. A place that's under a panel is out of view. Where there's no room, the oldest ridge gives way first, and Tip last. The **Signs** switch hides them all, and ridges are still dated while it's off.

While Signs is on, the snow line itself is drawn across the ice, thin and dashed, so that nobody takes it for a stripe or a route. It crosses each stream where the ice's surface is as high as at the sign's dot, which is within a few meters of the snow line. With no sign, it goes by the snow line itself.

Touching a sign's board or dot does nothing to the valley, by finger or by crosshair, though a pinch or a pan may begin there. A stroke that begins on the map goes on under one.

One card or story is open at a time. A card closes when its place is gone, the signs are switched off, the page becomes unattended or a new valley starts, and Escape closes it too. It stays while its place is only out of view.

### Left alone

The page is **unattended** after two minutes without use. Use is any press, drag, scroll or key, on the map or a panel, and goes on while a finger, a key or the mouse's main button is held. Time only counts while the picture is showing, at every speed, and a frame that stalls counts for a second at most.

- When it becomes unattended, it goes back to Play, Auto, Signs, the opening view, and Rubble with rose quartz. The crosshair goes back to the window's center, any story or card is closed, and an open "Start a new valley?" is canceled. The valley is kept.
- After each 15 seconds unattended, a **tour** opens the next card. It goes by the signs that are showing, in the order above, with the oldest ridge first. After the last, it shows a riding boulder that has come at least 1 km, if there is one, and goes round again. The tour isn't use. Any use stops it and leaves what's open, and a countdown stops it and closes that.
- When the rock runs out, a new valley starts, but only while the page is unattended. With 180,000 boulders or more, a notice first counts down 15 seconds. If the picture goes, the **countdown** waits, and goes on from where it was.
- Any use removes the notice, keeps the valley and starts the two minutes again. It also does what it usually does.

### Limits

- Every boulder is kept with its route, so a valley has a supply of 200,000. The cliffs stop crumbling by themselves at 180,000, after about an hour at the usual speed, and save the rest for visitors. The page then says so, and the stripes run out for as long as visitors keep that valley.
- Nothing is saved, so a reload or a power cut starts a new valley.
- Ice can't leave the map, so a glacier that cold and painted snow have grown to the lake piles up there.
- A visitor's rockfall lasts fifteen years, and a thirteenth stops the oldest. A storm blows over in twenty.
- Not every cliff feeds the glacier, and rock may be caught in a pocket for good.
- The exhibit is meant for a wide screen. In a squarer window, such as an upright tablet's, a visitor may have to pan to the tip.
- A trackpad's pinch over a panel is left to the browser, which may zoom the page.
- The physics is an exhibit's. Boulders ride on top of the ice and are drawn far too large, ridges don't hold the ice back, and depth beyond 115 meters doesn't make ice flow any more freely. The streams, the lake and the crevasses are scenery.
- The ice's edge is drawn smoothly, and the thinnest ice isn't drawn, so the picture's edge can differ a little from the cells', and from where Tip points. A sign glides after a place that moves, up to 50 meters behind.

## What's proved

These hold for the code that the page really runs, at any age of the valley and with any number of boulders. `stet prove --list-claims` prints the claims, and those on `Valley` begin with SPEC.md's four rules, by name.

The numbers are those of the rules that must always hold.

- **The ice keeps rules 1 and 3.** No cell has less than none, and ice only moves between cells that share a side. The currents come from the ice that really moved.
- **The boulders keep rules 2, 4 and 5.** A boulder is carried just when its own cell has ice. One at rest stays put until the ice returns, and any other goes just where it's pushed, unless the map's edge stops it. None changes its kind of rock, and all are handed over to be drawn. Rule 5's heights are those after the month's flow, snow and melt.
- **A route keeps up with its boulder.** It starts where the boulder fell, has only places where it has been, to the meter, and is never erased. It has no gap of 225 meters, and the page is given all of it.
- **A touch moves no boulder.** Only Snow changes the ice, and only Rubble adds boulders, of the rock in hand. A finger changes nothing as it lands, or as it's canceled.
- **A drift keeps rule 7.** It tops up just the cells within 120 meters of the places that it's given. That the visitor drew on those places is only tested.
- **A story keeps rule 8.** A rest begins and ends just when its rule says, and every other month counts as travel. The story says how far the tip has moved since the month that its boulder fell. If a drift moved the tip in that very month, telling which came first is only tested.
- **The ridges keep rule 9.** One is dated just when its rule says, and stays just until ice covers its step. Each is offered a sign with its year, and no other place is.
- **Cards and the tour keep rule 10,** though for a touch on a sign that's only tested. A card and a story are never open together, a card never outlasts its place, and a new valley has neither open. The tour's turn comes just at each 15 seconds unattended, and never during a countdown.
- **Only the New valley button and the countdown can ask for a new valley.** The countdown does so just when its rule says, going by the uses and frames that it's told of.
- **The readout's two sums add up.** It counts every boulder, and its ice is within a million cubic meters of what's on the map.
- **The headline only says "flows forward", "growing" or "shrinking" if the speeds do.** It only speaks of a ridge if they have the ice moving forward, and the front short of the map's edge. That the speeds themselves are right is only tested.
- **Laying a drift changes neither speed.** Whenever the front is measured, it's just where its rule says. That it's measured each month, and that the speeds then leave out thin ice ahead of it, is only tested.
- **No sign's board or pole covers another's, or a panel.** No board covers a place that's in view, or leaves the window. Judging what's in view and what has room is only tested, so nothing proves that any sign shows.

## What's only tested

A glacier that never moved, and tools that did nothing, would keep all of those claims. And no claim says what a view or a shader draws. So these are only tested:

- Snow falls and melts where it should. Ice flows at all, faster where it's steeper or deeper, and forward while the tip melts back. The currents are blended rightly between cells.
- A carried boulder keeps pace with the currents, goes on along a bank and drops over a lower edge. A loose one rolls downhill, and a pause leaves a curved ridge.
- A fingerprint of the ice and boulders matches fixed figures, in years 102 and 210.
- Rule 6 holds. Rock falls along the line that was drawn. A drift lies under the tap, or follows the stroke to within 15 meters, and always has a storm over it. The Tip sign moves when a drift joins the tip.
- The controls, keys, tools and strokes follow their rules, and pass on just the requests that were made. Pinches are tried in Chromium, with emulated fingers.
- The two speeds, the map's edge, the scale bar and a story's kilometers are measured rightly. The headlines, stories and cards have the right words. The cards never say what the ice or the tip is doing now, which is how they agree with the readout.
- The page shows its figures, and its warnings at exactly 180,000 and 200,000 boulders. That test draws no picture.
- A touch chooses the boulder that's drawn on top, which is compared with the picture along one ridge.
- Tip, Snow line and Stripe find their places. Signs are drawn where they were put, clear of the real panels, give way in order, keep off a ridge's crest and don't jitter. The dashed snow line passes through its sign's dot, and goes with the switch.
- A touch on a sign asks for its card and nothing else. The switch, the two minutes and a countdown close one.
- The countdown is told of each kind of use, and of a hidden page or a lost GPU. The controls go back, the notice shows and the tour goes as the rules say. A Mac's quirks with Caps Lock and Command, and a key that's let go in another window, are allowed for but not tested in a browser.
- A young valley's picture has ice, stripes, a ridge, crevasses, snowflakes, drifts, a route, gravel, trees and water. The valley outlasts a lost GPU, even while the screen is asleep. The picture's speed on a real GPU hasn't been measured.
- The ice still flows and carries rock after 7,000 years, and routes stay short. slow/long_day.stet checks that, and says how to run it, since `stet test` doesn't.

Some indexes and overflows are checked at run time, as is that the currents are only read on the map, and `stet check -v` lists them. If one failed, the exhibit would stop. Nothing proves that it can't, or that every loop ends.

## The code

The code is in site/src.

- Start with valley.stet, which moves the world on by a month. engine.stet wraps that as Wasm, and exhibit.stet runs it by the page's clock.
- controls/ has the settings, the camera, the pointers, the keyboard and a stroke's rules. They make requests, which the exhibit takes on each frame. hand.stet carries out a touch, and choosing.stet finds the boulder under it.
- draw/ has the shaders, and panels/ has the dock and the text.
- chronicle.stet dates the ridges, landmark.stet finds the signs' places, signpost.stet stands the signs clear of each other, and guide.stet does that for each frame.
- attendance.stet has the rules for a page that's left alone, and caretaker.stet acts on them.
- A module's tests are beside it, and share fixtures.tests. The page's tests are in visits/, by subject, and share visits/helpers/.

The page uses Stet's look, icons and dialog, extra/gestures, and extra/zoomable's rules and buttons. It leaves out the `Zoomable` frame, which takes every drag for panning, where a drag here has to paint. It also leaves out widgets/shortcuts, whose commands are single presses, where a key here is held to draw, and widgets/toasts, whose notices go by the clock and have fixed words, where the countdown goes by the picture and changes each second. Signs don't use widgets/floating, which keeps one box in the window but not clear of others, and cards don't use widgets/tooltips, which open on a hover and close at a press.
