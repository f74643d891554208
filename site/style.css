@import "stet/look";

@palette { color: #d9b77c; gray: warm }

:root {
  --radius: 10px;
  --font-heading: "Iowan Old Style", "Palatino Linotype", Palatino, Georgia, serif;
  --line: #ffffff17;
}

body { background: #191b19; }

.room {
  display: grid;
  grid-template: "title tray" auto "panel tray" 1fr / 15.5rem minmax(0, 1fr);
  gap: 1.25rem 2rem;
  box-sizing: border-box;
  height: 100dvh;
  min-height: 20rem;
  padding: 1.5rem 1.75rem 1rem;
  background: radial-gradient(ellipse at 60% 40%, #2d312c, #171917 85%);
}

.room > header { grid-area: title; }

h1 { margin: 0; font-size: 1.15rem; font-weight: 400; line-height: 1.15; color: var(--muted-foreground); }
h1 em { display: block; font-size: 2.1rem; color: #f1e6d0; }

/* The tray */

main { grid-area: tray; display: grid; grid-template-rows: minmax(0, 1fr) auto; gap: 0.6rem; min-height: 0; }

.stage { container-type: size; display: grid; place-items: center; }

/* These proportions are the scene's, in picture/layout.stet. */
canvas {
  --shape: 812 / 556;
  width: min(100cqw, 100cqh * var(--shape));
  aspect-ratio: var(--shape);
  border-radius: 5px;
  box-shadow: 0 2px 4px #0008, 0 22px 50px -10px #000c;
  cursor: grab;
  touch-action: none;
  user-select: none;
}

canvas.pressing { cursor: grabbing; }

@container (orientation: portrait) {
  canvas { --shape: 556 / 812; }
}

.caption {
  height: 1.5em;
  margin: 0;
  font: italic 1.05rem/1.5 var(--font-heading);
  text-align: center;
  color: #cfc6b3;
}

/* At the bottom, a toast would hide the caption. */
.toasts { --toasts-inset: 0.75rem 1rem auto auto; }

/* The panel */

aside { grid-area: panel; display: flex; flex-direction: column; gap: 1.1rem; min-height: 0; margin: -4px; padding: 4px; overflow-y: auto; }

aside section { display: grid; gap: 0.8rem; align-content: start; }

.tools { display: grid; grid-auto-columns: 1fr; grid-auto-flow: column; gap: 0.4rem; }

.tools button {
  display: grid;
  justify-items: center;
  gap: 0.25rem;
  padding: 0.65rem 0 0.45rem;
  font-size: 0.8rem;
  color: var(--muted-foreground);
  border: 1px solid var(--line);
  border-radius: var(--radius);
}

.tools button:hover { color: var(--foreground); background: #ffffff0d; }
.tools button[aria-pressed="true"] { color: #241d12; background: #e3cda3; }

.tools svg {
  width: 1.6rem;
  fill: none;
  stroke: currentColor;
  stroke-width: 1.5;
  stroke-linecap: round;
  stroke-linejoin: round;
}

/* Every tool's options get the same room, so that nothing below them jumps. */
.options { display: grid; gap: 0.8rem; align-content: start; min-height: 4.75rem; }

.options p { margin: 0; font-size: 0.875rem; color: var(--muted-foreground); }

.weather { padding-top: 1.1rem; border-top: 1px solid var(--line); }

aside footer { display: grid; gap: 0.8rem; margin-top: auto; }

.actions { display: flex; justify-content: space-between; }

.grains { margin: 0; font: italic 0.9rem var(--font-heading); text-align: center; color: var(--muted-foreground); }

.segmented { display: flex; width: 100%; }
.segmented button { flex: 1; padding-inline: 0.25rem; }

.toggle { display: flex; align-items: center; justify-content: space-between; gap: 0.5rem; width: auto; }

.sun { display: grid; grid-template-columns: 1fr auto; gap: 0.35rem 0.5rem; align-items: center; }
.sun output { color: var(--muted-foreground); }
.sun input { grid-column: 1 / -1; width: 100%; }

/* Help */

dialog.help { width: min(38rem, 100vw - 2rem); }
dialog.help h2 { font: italic 1.6rem var(--font-heading); outline: none; }
dialog.help p { color: var(--foreground); }
dialog.help dl { columns: 3 8rem; column-gap: 2rem; display: block; }

/* On a tall screen, the tray fills most of the window and the panel goes below it. */

@media (orientation: portrait) {
  .room {
    grid-template: "title" auto "tray" max(18rem, 100svh - 13.5rem) "panel" auto / minmax(0, 1fr);
    gap: 0.5rem;
    height: auto;
    min-height: 100dvh;
    padding: 0.75rem;
  }

  h1 { text-align: center; }
  h1 em { display: inline; font-size: 1.4rem; }
  .caption { height: 2.6em; font-size: 0.9rem; line-height: 1.3; }
  aside { gap: 0.9rem; }
  aside footer { margin-top: 0; }
  .weather { order: 1; }
}

@media (orientation: landscape) and (max-height: 32rem) {
  .room { grid-template-columns: 14rem minmax(0, 1fr); gap: 0.6rem 1rem; min-height: 0; padding: 0.6rem 0.9rem 0.3rem; }
  h1 em { display: inline; font-size: 1.3rem; }
  .caption { font-size: 0.85rem; }
}
