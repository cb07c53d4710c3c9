# The Glacier's Conveyor

A glacier seen from above, for a mountain visitor center. Five streams of ice merge and squeeze around the valley's corners, drawing fallen rock into long stripes and leaving a curved ridge wherever the tip pauses. A readout puts the ice's speed beside the tip's, to show that a shrinking glacier still flows forward.

- **Rubble:** tap a cliff to start a rockfall in the color you've picked, or drag a line across the ice and watch it bend.
- **Snow:** paint a storm on the peaks. A dry ravine can grow a tributary of its own.
- **Climate:** slide it colder or warmer. On Auto it warms in steps, and then cools and starts again.
- **Touch any boulder,** with any tool, to see the route it took and how long that was.
- Scroll or pinch to zoom, drag with **Look** to pan, and pause, slow or hurry the years.

It needs a browser that has WebGPU.

    stet run      # serves it at http://127.0.0.1:8080
    stet prove
    stet test     # takes several minutes, since the page's tests draw in software

## Its rules

These are proved, of ice and boulders that are kept in whole numbers (ice.stet and rubble.stet). Other modules can only change those through the proved methods.

- **The ice always equals what fell minus what melted,** and no cell has less than none.
- **Ice moves only toward a lower ice surface,** and a move never piles it above the surface that it left. After any amount of flow, there's no altitude with more ice above it than before.
- **No boulder disappears.** Neither a month nor a new boulder removes one, changes its kind of rock, takes it off the map or erases any of its route.
- **A carried boulder is set down only where the ice beneath it is gone.** "Beneath it" means its own 50-meter cell. After each month, a boulder is carried if and only if that cell has ice, and one that has come to rest stays put until the ice returns.

These are only tested:

- That the valley hands the proved methods the right ice and the same boulders each month. One test checks the ice's total and both rules for boulders, through 75 years of blizzards and heat waves.
- That ice flows at all, faster where it's steeper or deeper, and forward while the tip melts back.
- That boulders travel with the ice, that a pause leaves a curved ridge, and that a route matches where its boulder went.
- What the tools do, the figures on the page, and the picture. app.tests looks in it for ice, stripes, a ridge, crevasses, snowflakes, a route, gravel, trees and water. Its speed on a real GPU hasn't been measured.

## What it leaves out

- Every boulder is kept with its route, so a valley has a supply of 200,000. The cliffs stop crumbling by themselves at 180,000, after about an hour at the usual speed, and save the rest for visitors. The page then says so, and **New valley** starts afresh. Nothing does that unasked, and nothing is saved over a reload.
- The physics is an exhibit's. Boulders ride on top of the ice and are drawn far too large, ridges don't hold the ice back, and depth beyond 115 meters doesn't make ice flow any more freely. The streams, the lake and the crevasses are scenery.
- The ice's edge is drawn smoothly, and the thinnest ice isn't drawn, so the picture's edge can differ a little from the cells'.

## The code

It's in site/src. Start with valley.stet, which moves the world on by a month. engine.stet wraps that as Wasm, exhibit.stet runs it by the page's clock, draw/ has the shaders, and panels/ has the controls and the text.

The page uses Stet's look, icons and dialog, extra/gestures, and extra/zoomable's rules and buttons. It leaves out the `Zoomable` frame, which takes every drag for panning, where a drag here has to paint.
