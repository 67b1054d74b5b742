@import "stet/look";

@palette { color: #a8327f; gray: warm }

:root {
  --paper: #fbf2dc;
  --ink: #33201e;
  --font-sans: "Iowan Old Style", Palatino, "Palatino Linotype", Georgia, serif;
}

html, body { margin: 0; height: 100%; overflow: hidden; }

/* The footer's height is fixed, so that the picture doesn't jump when the words change. It has room for the longest. */
main { --footer: 104px; display: grid; grid-template: minmax(0, 1fr) var(--footer) / minmax(0, 1fr); height: 100dvh; color: var(--ink); background: var(--paper); }
canvas { width: 100%; height: 100%; touch-action: none; cursor: crosshair; outline-offset: -3px; }
main > footer { display: flex; align-items: center; gap: 0.25rem 1.5rem; padding: 0 1.5rem; border-top: 3px double var(--ink); }

/* This lies over the picture, clear of the bubbles, since a long caption leaves no room for it below. */
.prompt { position: fixed; top: 0.75rem; left: 0.75rem; margin: 0; padding: 0.3rem 1rem; border: 1px solid var(--ink); border-radius: 2rem; font-size: 1.1rem; white-space: nowrap; background: var(--paper); pointer-events: none; }

.words { flex: 1; max-height: 100%; overflow: auto; overflow-wrap: anywhere; }
.words p { margin: 0; }
.caption { font-size: 1.2rem; line-height: 1.2; }
.caption.long { font-size: 0.95rem; }
.caption::first-letter { font-weight: bold; color: var(--primary); }
.tally { display: flex; align-items: center; gap: 1rem; font-style: italic; color: #75594a; }
.scores { display: flex; flex-wrap: wrap; gap: 0 1.25rem; }
.rosettes { display: flex; align-items: center; gap: 0.25rem; font-style: italic; color: #75594a; }
.rosettes.won { font-weight: bold; color: var(--primary); }
.rosettes.won svg { fill: #f3b935; }
.tally progress { width: 8rem;  background: #dcc89c; }

.buttons, .shelf { display: flex; flex-wrap: wrap; justify-content: center; align-items: center; gap: 0.4rem; }
.buttons { flex-direction: column; }
.buttons .segmented, .shelf > button:not(.primary, [aria-pressed="true"]) { background: #eadbb8; }
.buttons [aria-pressed="true"]:enabled { color: var(--paper); background: var(--ink); }

.settings fieldset ~ label { margin-bottom: 0.5rem; }
.settings { --popover-width: 22rem; --popover: var(--paper); text-align: left; color: var(--ink); background: var(--paper); }
.settings fieldset { display: grid; grid-template-columns: 1fr 1fr; gap: 0.3rem 0.5rem; margin-bottom: 0.75rem; }

@media (max-width: 1100px) and (min-height: 500px) {
  main { --footer: 160px; }
  .buttons { flex-direction: row; }
  main > footer { flex-direction: column; padding: 0.5rem 0.75rem; text-align: center; }
  .scores, .tally { justify-content: center; }
}

@media (max-width: 1100px) {
  .caption { font-size: 1rem; }
}

/* Without their icons, the buttons still leave a narrow window room for the longest words. */
@media (max-width: 860px) {
  .buttons svg { display: none; }
}

@media (max-width: 760px) and (min-height: 500px) {
  main { --footer: clamp(204px, 37dvh, 288px); }
  .caption.long { font-size: 0.9rem; }
  .buttons button { padding-inline: 0.4rem; }
}

@media (orientation: portrait) {
  .prompt { top: auto; bottom: calc(var(--footer) + 0.5rem); left: 50%; translate: -50%; }
}
