@import "stet/look";

@palette { color: #a8327f; gray: warm }

:root {
  --paper: #fbf2dc;
  --ink: #33201e;
  --font-sans: "Iowan Old Style", Palatino, "Palatino Linotype", Georgia, serif;
}

html, body { margin: 0; height: 100%; overflow: hidden; }

/* The window alone sets the words' height, so that the picture doesn't jump when they change. The buttons take what they need from the picture, and never from the words. */
main { --words: 101px; --spare: 0px; display: grid; grid-template: minmax(0, 1fr) auto / minmax(0, 1fr); height: 100dvh; color: var(--ink); background: var(--paper); }
canvas { grid-area: 1 / 1; width: 100%; height: 100%; touch-action: none; cursor: crosshair; outline-offset: -3px; }
main > footer { display: flex; align-items: center; gap: 0.25rem 1.5rem; padding: 0 1.5rem; border-top: 3px double var(--ink); }

/* This lies over the picture, clear of the bubbles, since a long caption leaves no room for it below. */
.prompt { grid-area: 1 / 1; place-self: start; margin: 0.75rem; padding: 0.3rem 1rem; border: 1px solid var(--ink); border-radius: 2rem; font-size: 1.1rem; white-space: nowrap; background: var(--paper); pointer-events: none; }

.words { flex: 1; display: grid; align-content: safe center; height: calc(var(--words) + var(--spare)); overflow: auto; overflow-wrap: anywhere; }
.words p { margin: 0; }
.caption { font-size: 1.2rem; line-height: 1.2; }
.caption.long { font-size: 0.95rem; }
.caption::first-letter { font-weight: bold; color: var(--primary); }
.tally { display: flex; align-items: center; gap: 1rem; font-style: italic; color: #75594a; }
.scores { display: flex; flex-wrap: wrap; gap: 0 1.25rem; font-size: 0.875rem; }
.rosettes { display: flex; align-items: center; gap: 0.25rem; font-style: italic; color: #75594a; }
.rosettes.won { font-weight: bold; color: var(--primary); }
.rosettes.won svg { fill: #f3b935; }
.tally progress { width: 8rem;  background: #dcc89c; }

.buttons, .shelf { display: flex; flex-wrap: wrap; justify-content: center; align-items: center; gap: 6px; }
.buttons { flex-direction: column; }
.buttons .segmented, .shelf > button:not(.primary, [aria-pressed="true"]) { background: #eadbb8; }
.buttons [aria-pressed="true"]:enabled { color: var(--paper); background: var(--ink); }

.settings fieldset ~ label { margin-bottom: 0.5rem; }
.settings { --popover-width: 22rem; --popover: var(--paper); text-align: left; color: var(--ink); background: var(--paper); }
.settings fieldset { display: grid; grid-template-columns: 1fr 1fr; gap: 0.3rem 0.5rem; margin-bottom: 0.75rem; }

/* The words are over the buttons. A label breaks in two before its row of buttons does. */
@media (max-width: 1100px) {
  main { --words: clamp(56px, 50dvh - 72px, 105px); }
  main > footer { flex-direction: column; padding: 0.5rem 0.75rem; text-align: center; }
  .words { flex: none; align-self: stretch; align-content: start; }
  .caption { font-size: 1rem; }
  .scores, .tally { justify-content: center; }
  .buttons { flex-flow: row nowrap; }
  .shelf { flex-wrap: nowrap; }
  .buttons .segmented { flex: initial; flex-wrap: nowrap; }
  .buttons button { flex: initial; line-height: 1; white-space: normal; }
}

/* Without their icons, the buttons fit in a narrow window. */
@media (max-width: 860px) {
  .buttons svg { display: none; }
  .buttons button { padding-inline: 0.4rem; }
}

@media (max-width: 760px) {
  .caption.long { font-size: 0.9rem; }
  .buttons button { font-size: 0.875rem; }
}

@media (max-width: 599px) {
  .buttons { flex-direction: column; }
}

@media (max-width: 760px) and (min-height: 500px) {
  main { --words: clamp(140px, 25dvh, 195px); }
}

@media (max-height: 499px) {
  main > footer { padding-block: 0.25rem; }
  .prompt { margin: 0.25rem; padding: 0.1rem 0.75rem; font-size: 0.9rem; }
}

/* The fonts of phones and tablets run wider. */
@media (pointer: coarse) and (min-height: 700px) {
  main { --spare: 36px; }
}

@media (orientation: portrait) {
  .prompt { place-self: end center; }
}
