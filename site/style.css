@import "stet/look";

@palette { color: #a8327f; gray: warm }

:root {
  --paper: #fbf2dc;
  --ink: #33201e;
  --font-sans: "Iowan Old Style", Palatino, "Palatino Linotype", Georgia, serif;
}

html, body { margin: 0; height: 100%; overflow: hidden; }

/* Each part below has its own media queries beside it. Of those that set one thing, a window matches only one, so their order doesn't matter. */

/* The page. The buttons take what they need from the picture, and never from the words. */

main { display: grid; grid-template: minmax(0, 1fr) auto / minmax(0, 1fr); height: 100dvh; color: var(--ink); background: var(--paper); }
canvas { grid-area: 1 / 1; width: 100%; height: 100%; touch-action: none; cursor: crosshair; outline-offset: -3px; }

/* The footer */

main > footer { display: flex; align-items: center; gap: 0.25rem 1.5rem; border-top: 3px double var(--ink); }

/* A wide window has room for the words beside the buttons. */
@media (width > 1100px) {
  main > footer { padding-inline: 1.5rem; }
  .words { flex: 1; align-content: safe center; }
}

/* In any other, the words are over the buttons, and centered as they are. */
@media (width <= 1100px) {
  main > footer { flex-direction: column; padding-inline: 0.75rem; text-align: center; }
  .words { flex: none; align-self: stretch; align-content: start; }
  .scores, .tally { justify-content: center; }
}

/* A short window can spare only a little padding. In a taller one, only stacked words and buttons need any. */
@media (height <= 499px) { main > footer { padding-block: 0.25rem; } }
@media (height > 499px) and (width <= 1100px) { main > footer { padding-block: 0.5rem; } }
@media (height > 499px) and (width > 1100px) { main > footer { padding-block: 0; } }

/* The words. The window and the device alone set their height, so that the picture doesn't jump when they change. */

.words {
  display: grid;
  overflow: auto;
  overflow-wrap: anywhere;

  /* Beside the buttons, a few lines are enough, however tall the window is. */
  @media (width > 1100px) {
    height: calc(101px + var(--spare, 0px));
  }

  /* Over the buttons, they give way to the picture in a short window, down to three lines. */
  @media (760px < width <= 1100px), (width <= 760px) and (height < 500px) {
    height: calc(clamp(56px, 50dvh - 72px, 105px) + var(--spare, 0px));
  }

  /* In a narrow window they run to many more lines, which an upright phone has room for. */
  @media (width <= 760px) and (height >= 500px) {
    height: calc(clamp(140px, 25dvh, 195px) + var(--spare, 0px));
  }

  /* The fonts of phones and tablets run wider, so they get two more lines where there's room. */
  @media (pointer: coarse) and (height >= 700px) { --spare: 36px; }
}

.words p { margin: 0; }
.caption { line-height: 1.2; }
.caption::first-letter { font-weight: bold; color: var(--primary); }

/* To fit that height, the lettering is smaller in a narrower window, and for a long caption (see words.stet). */
@media (width > 1100px) { .caption:not(.long) { font-size: 1.2rem; } }
@media (width <= 1100px) { .caption:not(.long) { font-size: 1rem; } }
@media (width > 760px) { .caption.long { font-size: 0.95rem; } }
@media (width <= 760px) { .caption.long { font-size: 0.9rem; } }

.scores { display: flex; flex-wrap: wrap; gap: 0 1.25rem; font-size: 0.875rem; }
.tally { display: flex; align-items: center; gap: 1rem; font-style: italic; color: #75594a; }
.tally progress { width: 8rem; background: #dcc89c; }
.rosettes { display: flex; align-items: center; gap: 0.25rem; font-style: italic; color: #75594a; }
.rosettes.won { font-weight: bold; color: var(--primary); }
.rosettes.won svg { fill: #f3b935; }

/* The prompt. It lies over the picture, since a long caption leaves no room for it below. */

.prompt { grid-area: 1 / 1; border: 1px solid var(--ink); border-radius: 2rem; white-space: nowrap; background: var(--paper); pointer-events: none; }

/* It keeps out of the bubbles' way, which fill an upright window's sky. In the smallest windows it still hides some. */
@media (orientation: landscape) { .prompt { place-self: start; } }
@media (orientation: portrait) { .prompt { place-self: end center; } }

/* A short window's picture is small, and so is its prompt. */
@media (height > 499px) { .prompt { margin: 0.75rem; padding: 0.3rem 1rem; font-size: 1.1rem; } }
@media (height <= 499px) { .prompt { margin: 0.25rem; padding: 0.1rem 0.75rem; font-size: 0.9rem; } }

/* The buttons, which stand on two shelves */

.buttons, .shelf { display: flex; justify-content: center; align-items: center; gap: 6px; }
.buttons .segmented, .shelf > button:not(.primary, [aria-pressed="true"]) { background: #eadbb8; }
.buttons [aria-pressed="true"]:enabled { color: var(--paper); background: var(--ink); }

/* One shelf is over the other beside the words, or where the two won't fit in a row. */
@media (width > 1100px), (width <= 599px) { .buttons { flex-direction: column; } }

@media (width > 1100px) { .buttons, .shelf { flex-wrap: wrap; } }

/* Under the words, another row would come out of the picture. So a label breaks in two, and its shelf doesn't. */
@media (width <= 1100px) {
  .buttons .segmented { flex: initial; flex-wrap: nowrap; }
  .buttons button { flex: initial; line-height: 1; white-space: normal; }
}

/* To fit a narrow window, they lose their icons and some padding, and then their lettering shrinks too. */
@media (width <= 860px) {
  .buttons svg { display: none; }
  .buttons button { padding-inline: 0.4rem; }
}

@media (width <= 760px) { .buttons button { font-size: 0.875rem; } }

/* "Bury and paint" */

.settings { --popover-width: 22rem; --popover: var(--paper); text-align: left; color: var(--ink); background: var(--paper); }
.settings fieldset { display: grid; grid-template-columns: 1fr 1fr; gap: 0.3rem 0.5rem; margin-bottom: 0.75rem; }
.settings fieldset ~ label { margin-bottom: 0.5rem; }
