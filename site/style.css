@import "stet/look";

@palette { color: #d9773f; gray: warm }

:root { --font-size: 14px; --spacing: 3.5px; --font-heading: "Iowan Old Style", Palatino, Georgia, serif; }
html, body { margin: 0; height: 100%; overflow: hidden; }

/* In a tall window the panels go under the site. */
main { position: fixed; inset: 0; display: grid; grid-template: minmax(0, 1fr) auto / 100%; background: #221b18; }
canvas, .dimensions { grid-area: 1 / 1; }
canvas { width: 100%; height: 100%; touch-action: none; cursor: crosshair; }
#stage { position: fixed; inset: 0; visibility: hidden; }
.panels { display: flex; flex-wrap: wrap; max-height: 50dvh; overflow-y: auto; }
.panel { flex: 1 1 20rem; display: flex; flex-direction: column; gap: 0.6rem; padding: 0.8rem; color: var(--foreground); }
.panel h1 { margin: 0; font-size: 1.2rem; line-height: 1.1; }
.panel h2 { margin: 0; font-size: 0.95rem; font-variant-numeric: tabular-nums; }
.notice { position: fixed; inset: 30% 0 auto; width: fit-content; margin: auto; }

.tools { display: grid; grid-template-columns: repeat(auto-fit, minmax(2.2rem, 1fr)); gap: 0.25rem; }
.tools button { min-width: 0; height: 2.4rem; padding: 0; }
.tools button[aria-pressed="true"] { color: var(--primary-foreground); background: var(--primary); }
.tools svg { width: 1.4rem; height: 1.4rem; fill: none; stroke: currentColor; stroke-width: 1.6; stroke-linecap: round; stroke-linejoin: round; }
.hint { margin: 0; min-height: 2lh; font-size: 0.85rem; color: var(--muted-foreground); }
.hint strong { color: var(--foreground); }

.history, .segmented { display: flex; }
.history { gap: 0.4rem; }
.history button, .segmented button { flex: 1; padding-inline: 0; }

.figures { display: grid; gap: 0.15rem; margin: 0; }
.figures div { display: flex; justify-content: space-between; }
.figures dt { color: var(--muted-foreground); font-weight: normal; }
.figures dd { margin: 0; font-weight: 600; font-variant-numeric: tabular-nums; }
.from-new dt::after, .from-offcut dt::after { content: ""; display: inline-block; width: 1em; height: 0.55em; margin-left: 0.4em; border-radius: 1px; }
.from-new dt::after { background: #f7c74f; }
.from-offcut dt::after { background: #59cebb; }
.figures .flagged > * { color: #ff8f80; }

.dimensions, .readings { --chalk: #f4f1ea; font-weight: 600; font-variant-numeric: tabular-nums; }
.amber { --chalk: #ffb52e; }

/* Walls have their figures over the line and gaps under it, so that short ones don't collide. */
.dimensions { position: relative; overflow: hidden; pointer-events: none; font-size: 0.8rem; }
.dimensions div { position: absolute; box-sizing: border-box; height: 12px; margin-top: -6px; border-inline: 1px solid; color: var(--chalk); background: linear-gradient(var(--chalk) 0 0) center / 100% 2px no-repeat; filter: drop-shadow(0 0 1px #221b18); }
.dimensions span { position: absolute; left: 50%; bottom: 9px; translate: -50%; padding: 0 0.2em; border-radius: 3px; line-height: 1.25; background: rgb(34 27 24 / 0.86); }
.dimensions .gap span { top: 9px; bottom: auto; }

/* Its height is fixed, or the site would move under the pointer as the figures changed. */
.readings p { margin: 0 0 0.3rem; font-size: 0.85rem; font-weight: normal; color: var(--muted-foreground); }
.readings ol { display: flex; flex-wrap: wrap; align-content: start; gap: 0.2rem; height: 3.6rem; overflow-y: auto; margin: 0; padding: 0; list-style: none; }
.readings li { margin: 0; padding: 0 0.3em; border: 1px solid transparent; border-radius: 3px; color: var(--chalk); background: rgb(255 255 255 / 0.12); }
.readings .gap { border: 1px dashed rgb(255 255 255 / 0.35); background: none; }

.choices { display: grid; grid-template-columns: repeat(auto-fit, minmax(8rem, 1fr)); gap: 0.5rem; }

/* In a wide one they float on either side of the wall. */
@media (min-aspect-ratio: 3/2) {
  #stage { inset: 0 12.5rem; }
  .panels { display: contents; }
  .panel { position: fixed; top: 0.6rem; box-sizing: border-box; width: 12.2rem; max-height: calc(100dvh - 1.2rem); overflow-y: auto; border-radius: 0.6rem; background: rgb(34 27 24 / 0.86); }
  .hint { min-height: 4lh; }
  .readings ol { height: auto; }
  .drawing { left: 0.6rem; }
  .job { right: 0.6rem; }
}

/* On a phone that's on its side the panel scrolls, so the tape's figures go near the top. */
@media (min-aspect-ratio: 3/2) and (max-height: 480px) {
  .drawing h1, .readings { order: -1; }
}
