@import "stet/look";
@palette { color: #5cc4ee; gray: cool }

:root { --font-size: 14px; --radius: 9px; --forward: #8fdcff; --back: #ffb27a; --panel-zoom: 1; }

html, body { height: 100%; overflow: hidden; background: #141c28; }
canvas { position: fixed; inset: 0; width: 100%; height: 100%; cursor: crosshair; }
canvas.panning { cursor: grab; }

/* The browser never takes a finger for itself. It would zoom the panels off the screen for good, and
   no longer say that the finger is down. */
*, ::backdrop { touch-action: none; }

.keyboard { display: none; position: fixed; inset: 0; z-index: 1; pointer-events: none; }
canvas:focus-visible + .keyboard { display: block; }
.crosshair { position: absolute; width: 20px; height: 20px; translate: -50% -50%; border: 2px solid white; border-radius: 50%; box-shadow: 0 0 0 2px #101a2c, inset 0 0 0 2px #101a2c; }
.keyboard p { position: absolute; top: 62px; left: 12px; max-width: 200px; margin: 0; padding: 6px 10px; border-radius: 9px; background: #0f1826e0; font-size: 13px; }

.notice { position: fixed; inset: 45% 1rem auto; text-align: center; font-size: 1.2rem; }

.panel {
  position: fixed;
  padding: 12px 16px;
  border: 1px solid #ffffff24;
  border-radius: 14px;
  background: #0f1826e0;
  box-shadow: 0 6px 24px #0006;
  font-variant-numeric: tabular-nums;
  user-select: none;
  zoom: var(--panel-zoom);
}
.panel p, .panel dl, .panel dd { margin: 0; }
.panel header { display: flex; align-items: center; justify-content: space-between; gap: 8px; }

/* signpost.stet says where each part of a sign goes, and how large it is. */
.signs { position: fixed; inset: 0; pointer-events: none; user-select: none; }
.sign { position: absolute; inset: 0; --tint: var(--forward); }
.sign.stripe { --tint: #ffb3c8; }
.sign.ridge { --tint: #ffd9a0; }
.sign > * { position: absolute; box-sizing: border-box; }
.sign .pole { background: #0f1826; box-shadow: 0 0 0 1px #ffffff8c; }
.sign .dot { border: 2px solid #0f1826; border-radius: 50%; background: white; box-shadow: 0 0 0 1px #ffffff8c; }
.sign .dot, .sign .board { pointer-events: auto; cursor: pointer; }
.sign button {
  display: flex;
  align-items: center;
  justify-content: center;
  width: 100%;
  height: 100%;
  min-height: 0;
  padding: 0;
  border: 1px solid var(--tint);
  border-radius: 7px;
  background: #0f1826ee;
  box-shadow: 0 2px 6px #0007;
  color: var(--tint);
  font: 600 13px/1 Georgia, "Times New Roman", serif;
  font-variant-numeric: lining-nums;
  letter-spacing: 0.02em;
  white-space: nowrap;
}
.sign button:focus-visible { outline: 2px solid white; outline-offset: 1px; box-shadow: 0 0 0 5px #0f1826; }
.sign [aria-expanded="true"] { background: var(--tint); color: #0f1826; }

/* The panels lie over the mountains on either side of the tongue, where the ice never goes. */
.readout { top: 12px; right: 12px; width: 460px; }
.readout h1 { margin: 0; font: 600 20px/1.3 Georgia, "Times New Roman", serif; }
.readout .speeds { display: grid; grid-template-columns: 1fr 1fr; gap: 0; margin: 6px 0 4px; }
.speeds div { display: block; color: var(--forward); }
.speeds .back { color: var(--back); }
.speeds dt { font-size: 12px; color: inherit; }
.speeds dd { display: flex; align-items: center; gap: 5px; font-size: 22px; font-weight: 600; line-height: 1.2; }
.speeds small { font-size: 12px; font-weight: 400; color: inherit; }
.account { font-size: 12px; }
.account b { color: var(--foreground); font-weight: 600; }

.dock { right: 12px; bottom: 12px; width: 520px; display: grid; gap: 8px; }
.dock .row { flex-wrap: nowrap; }
.climate { flex: 1; display: grid; grid-template-columns: auto 1fr auto; align-items: baseline; }
.climate output { text-align: center; font-weight: 600; white-space: nowrap; }
.climate input {
  grid-column: 1 / -1;
  width: 100%;
  height: 22px;
  margin: 0;
  appearance: none;
  background: linear-gradient(to right, #4aa8f0, #e8f2f8 33%, #ffb25c 66%, #e8532e) center / 100% 6px no-repeat;
  accent-color: white;
}

.hint { padding-bottom: 6px; border-bottom: 1px solid #ffffff1c; font-size: 13px; }
/* There's room for two lines, so that the dock is as tall with every tool. */
.hint p { flex: 1; display: flex; align-items: center; min-height: 2.4em; line-height: 1.2; }
.rocks { flex: 1; display: flex; justify-content: space-between; }
.rocks button { width: 24px; height: 24px; min-height: 0; border: 1px solid #fff6; border-radius: 45% 55% 40% 60% / 55% 40% 60% 45%; }
.rocks [aria-pressed="true"] { box-shadow: 0 0 0 2px #0f1826, 0 0 0 4px white; }

.story, .sign-card { left: 12px; bottom: 12px; width: 280px; padding-top: 6px; }
.story { border-color: #ffee3399; }
.story h2 { margin: 0; font-size: 15px; color: #ffee66; }
.sign-card { border-color: #8fdcff99; }
.sign-card h2 { margin: 0; font: 600 17px/1.3 Georgia, "Times New Roman", serif; color: var(--forward); }
.sign-card dfn { font-style: normal; font-weight: 600; color: var(--forward); }

/* This has the room that's left of the dock, and lets a touch through to the map. */
.countdown {
  position: fixed;
  top: 50%;
  left: 12px;
  z-index: 2;
  translate: 0 -50%;
  width: calc(100% - 520px * var(--panel-zoom) - 40px);
  min-width: 7em;
  max-width: 18em;
  margin: 0;
  padding: 0.5em 0.6em;
  border: 3px solid var(--back);
  border-radius: 14px;
  background: #0f1826f2;
  color: white;
  font-size: max(24px, min(3.8vw, 7vh));
  font-weight: 600;
  font-variant-numeric: tabular-nums;
  line-height: 1.2;
  text-align: center;
  pointer-events: none;
}
.countdown b { color: var(--back); white-space: nowrap; }

/* This is never shrunk as the panels are, since the bar has to keep its true length. */
.zoomer { position: fixed; top: 12px; left: 12px; display: flex; align-items: center; gap: 10px; padding: 4px 10px 4px 4px; border: 1px solid #ffffff24; border-radius: 12px; background: #0f1826e0; user-select: none; }
.zoomer > * { position: static; }
.scale { width: 100px; font-size: 12px; line-height: 1.3; white-space: nowrap; }
.scale .bar { box-sizing: border-box; height: 7px; border: 2px solid white; border-top: 0; }

/* A small window gets smaller panels, so that they still leave the tongue in sight. */
@media (max-width: 1150px), (max-height: 700px) { :root { --panel-zoom: 0.85; } }
@media (max-height: 500px), (orientation: landscape) and (max-width: 720px) { :root { --panel-zoom: 0.65; } }

/* In a tall window the glacier flows down the screen, and the panels stack up. */
@media (orientation: portrait) {
  main { position: fixed; inset: 0; padding: 8px; display: flex; flex-direction: column; align-items: end; gap: 6px; }
  .panel, .zoomer { position: relative; inset: auto; max-width: 100%; }
  canvas { height: calc(100% - 128px); }
  .zoomer { order: 1; }
  .countdown { position: relative; inset: auto; translate: none; order: 1; width: auto; margin: auto auto 0; font-size: max(24px, min(6vw, 4.5vh)); }
  .dock { order: 2; margin-top: auto; }
  .speeds svg { rotate: 90deg; }
}

/* Where there's the height for it, the bar goes under the buttons and leaves the glacier in sight. */
@media (orientation: portrait) and (min-height: 700px) { .zoomer { flex-direction: column; gap: 2px; padding: 4px 4px 8px; } }

@media (max-width: 520px) {
  .panel { width: 100%; padding: 8px 12px; zoom: 0.8; }
  .dock .row { --gap: 6px; }
  .dock .segmented button { padding-inline: 7px; }
  .hint { padding: 0; border: 0; font-size: 12px; }
}

@media (max-width: 359px) { .panel { zoom: 0.7; } }
