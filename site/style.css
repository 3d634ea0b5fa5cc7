@import "stet/look";
@palette { color: #2bb5a8 }

:root { --radius: 10px; --font-size: 14px; --font-heading: "Iowan Old Style", Palatino, Georgia, serif; --cream: #fdf3d3; }
html, body { margin: 0; height: 100%; overflow: hidden; background: #0d4a63; }
canvas { position: fixed; inset: 0; width: 100%; height: 100%; touch-action: none; }
canvas.can-grab { cursor: grab; }
canvas.grabbing { cursor: grabbing; }

.panel { box-sizing: border-box; padding: 0.6rem 0.9rem; border-radius: 14px; background: #072733e6; box-shadow: 0 0 0 1px #ffffff1c, 0 6px 20px #0004; font-variant-numeric: tabular-nums; }
.panel progress { width: 100%; }
.no-gpu { position: fixed; top: 45%; left: 50%; translate: -50%; pointer-events: none; }

/*
Each panel has a section below, with its usual form and then any smaller ones. The last section has
the two arrangements, which put the panels in their places. No media query sets anything that
another sets in the same window, so a window's layout is just the forms in its row:

  width      height     such as   masthead  toolbar                   card     arrangement
  to 500     over 500   360x740   slim      stretched, split, tight   compact  upright
  to 500     to 500               slim      stretched, tight          compact  upright
  501-700    to 500     640x360   slim      stretched, tight          compact  side by side
  501-700    over 500   640x700   slim      stretched, split, snug    compact  side by side
  701-800    to 500     740x360   usual     tight                     compact  side by side
  701-800    over 500   768x1024  usual     usual                     compact  side by side
  over 800   to 500     844x390   usual     usual                     compact  side by side
  over 800   over 500   1100x700  usual     usual                     usual    side by side

The ledger and the toasts also change at a width of 640, as their sections say.
*/

/* The sizes that other panels keep clear of. The heights are measured, on a touch screen, where the
   panels are tallest. So if you make a panel taller, raise its figure here. */
:root {
  --window-margin: 0.7rem;
  --roomy-margin: 1rem;
  --masthead-height: 5.5rem;
  --tide-height: 3.3rem;
  --slim-tide-width: 7.6rem;
  --slim-tide-height: 2.75rem; /* A slim masthead without its hint is as tall. */
  --upright-masthead-height: 6.4rem; /* That's with its hint, in a window 320 pixels wide. */
  --split-toolbar-height: 5.25rem;
  --toast-height: 4.5rem;
}

/* ---- The masthead and the tide gauge ---- */

.masthead { position: fixed; top: var(--roomy-margin); left: var(--roomy-margin); max-width: 18rem; pointer-events: none; }
.masthead h1 { margin: 0; font-size: 1.6rem; font-style: italic; color: var(--cream); }
.masthead p { margin: 0.15rem 0 0; font-size: 0.8rem; }

/* The gauge grows wider to hold its words, and never taller. */
.tide { position: fixed; top: var(--roomy-margin); right: var(--roomy-margin); min-width: 13.5rem; display: grid; grid-template-columns: 1fr auto; gap: 0.4rem; white-space: nowrap; }
.tide progress { grid-column: 1 / -1; }

/* Slim: the masthead takes the width that the gauge leaves. */
@media (width <= 700px) {
  .masthead { top: var(--window-margin); left: var(--window-margin); max-width: calc(100% - (2 * var(--window-margin) + var(--slim-tide-width) + 0.3rem)); padding-inline: 0.55rem; }
  .masthead h1 { font-size: min(1.2rem, 5.3vw); line-height: 1.55rem; white-space: nowrap; overflow: hidden; text-overflow: ellipsis; }
  .tide { top: var(--window-margin); right: var(--window-margin); min-width: var(--slim-tide-width); padding-inline: 0.55rem; gap: 0.15rem 0; font-size: 0.8rem; }
  .tide strong { display: none; }
}

/* ---- The keys' sight and hint ---- */

.sight { position: fixed; width: 18px; height: 18px; translate: -50% -50%; border: 3px solid white; border-radius: 50%; box-shadow: 0 0 0 2px #072733, inset 0 0 0 2px #072733; }
.keys { position: fixed; top: var(--below-masthead); left: var(--roomy-margin); max-width: 14rem; margin: 0; font-size: 0.8rem; }
.sight, .keys { pointer-events: none; }
canvas:not(:focus-visible) ~ :is(.sight, .keys) { display: none; }

/* ---- The toolbar ---- */

.toolbar { grid-area: toolbar; justify-self: center; padding: 0.4rem 0.6rem; display: flex; flex-wrap: wrap; justify-content: center; align-items: center; gap: 0.4rem 1.1rem; }
.set-height { display: flex; align-items: center; gap: 0.6rem; white-space: nowrap; }
.set-height input { width: 7rem; }

/* Stretched across the window. */
@media (width <= 700px) {
  .toolbar { width: 100%; }
}

/* Split: the set height has a row of its own. */
@media (width <= 700px) and (height > 500px) {
  .set-height { order: 1; width: 100%; justify-content: center; }
}

/* Snug. */
@media (500px < width <= 700px) and (height > 500px) {
  .toolbar { gap: 0.4rem 0.2rem; }
  .toolbar button { padding-inline: 0.45rem; }
}

/* Tight, which keeps it to one row on a sideways phone, and two on an upright one. */
@media (width <= 800px) and (height <= 500px), (width <= 500px) {
  .toolbar { padding-inline: 0.4rem; gap: 0.2rem; }
  .toolbar :is(button, label) { padding-inline: 0.35rem; font-size: 0.8rem; }
}

/* ---- The bucket and the card ---- */

.bucket { grid-area: bucket; max-width: 15rem; overflow: auto; display: flex; flex-wrap: wrap; gap: 0.4rem; }
.bucket h2 { margin: 0; width: 100%; font-size: 1rem; }

.owner { grid-area: owner; max-height: 100%; overflow: auto; display: grid; gap: 0.45rem; }
.owner header { display: flex; justify-content: space-between; align-items: center; margin-bottom: -0.45rem; }
.owner :is(h2, p) { margin: 0; }
.owner h2 { font-size: 1.4rem; font-style: italic; color: var(--cream); }
.hungry { margin: 0 auto 0 0.6rem; padding: 0 0.5rem; border-radius: 1rem; background: #e9a3ff; color: #2a0b36; font-size: 0.8rem; }
.gauge { display: grid; grid-template-columns: 7.2rem 1fr 3.2rem; align-items: center; }
.gauge b { text-align: right; font-weight: 500; }
.shares { display: flex; height: 0.5rem; margin-top: 0.2rem; border-radius: 1rem; overflow: hidden; background: #ffffff1c; }
.shares i { background: currentColor; }
.legend { display: flex; justify-content: space-between; margin: 0; padding: 0; list-style: none; font-size: 0.75rem; }
.legend li { margin: 0; }
.eating { color: #a5e06a; }
.poaching, .skidding { color: #e9a3ff; }
.patrolling, .shoving { color: #ffab85; }
.homing { color: #ffe27a; }

/* These widths are for when the two are side by side. */
.dock { --card-width: 18rem; --bucket-width-by-card: 15rem; }

/* Compact: while the card is open, the hints and the bucket make room for it too. */
@media (width <= 800px), (height <= 500px) {
  .dock { --card-width: 17rem; --bucket-width-by-card: 7.5rem; }
  .owner { padding-block: 0.15rem 0.35rem; gap: 0.1rem; font-size: 0.8rem; line-height: 1.2; }
  .owner header { margin-bottom: -0.1rem; }
  .shares { margin-top: 0; }
  .owner h2 { font-size: 1.2rem; }
  main:has(.owner) :is(.masthead p, .keys) { display: none; }
  .bucket:has(~ .owner) { padding: 0.4rem; }
  .bucket:has(~ .owner) h2 { font-size: 0.8rem; white-space: nowrap; }
}

/* ---- The ledger ---- */

.ledger { --background: #0a2c38; --card: #0a2c38; --popover: #0a2c38; --ledger-padding: 1.5rem; width: 37.5rem; padding: var(--ledger-padding); font-variant-numeric: tabular-nums; }
.ledger h2 { margin: 0; font-size: 1.4rem; font-style: italic; color: var(--cream); }
.ledger tbody :is(td, th) { height: auto; padding-block: 0.3rem; }
.ledger .gone { white-space: normal; }

/* The headings stay in sight as the ledger scrolls. */
.ledger .data-table { overflow: visible; }
.ledger thead { position: sticky; top: calc(-1 * var(--ledger-padding)); z-index: 1; background: var(--background); }
.ledger th { position: static; }

.totals { display: grid; grid-template-columns: repeat(auto-fit, minmax(7.5rem, 1fr)); gap: 0.5rem; }
.totals dd { margin: 0; font-weight: 600; }

/* In a narrow ledger each row takes two lines, with the name above its four figures. */
@media (width <= 639px) {
  .ledger { --ledger-padding: 0.7rem; max-width: calc(100% - 1rem); }
  .ledger :is(table, thead, tbody) { display: block; }
  .ledger tr { display: grid; grid-template-columns: repeat(4, minmax(0, 1fr)); }
  .ledger tr > :is(th, td) { height: auto; padding: 0 0 0.3rem; }
  .ledger tr > :first-child { grid-column: 1 / -1; padding: 0.3rem 0 0; border: none; }
  .ledger td:first-child { font-weight: 600; }
  .ledger th button { width: min-content; margin: 0; padding: 0; gap: 0; font-size: 0.75rem; white-space: normal; text-align: inherit; }
  .ledger th.numeric button { height: 2.25rem; align-items: start; }
}

/* ---- The toasts ---- */

.toasts { --toasts-inset: 5rem 1rem auto auto; }
main:has(.ledger) .toasts { display: none; }

/* Given anchors, their list fills the room that the panels leave. The arrangement sets its top and
   left. It ends above the card, or beside the card in a low window that's wide enough. */
.toasts { --room-right: 0.2rem; --room-bottom: anchor(--owner top, anchor(--toolbar top)); }
@media (width >= 640px) and (height <= 699px) {
  .toasts { --room-right: anchor(--owner left, 0.2rem); --room-bottom: anchor(--toolbar top); }
}

@supports (anchor-name: --tide) {
  .masthead { anchor-name: --masthead; }
  .tide { anchor-name: --tide; }
  .keys { anchor-name: --keys; }
  .bucket { anchor-name: --bucket; }
  .owner { anchor-name: --owner; }
  .toolbar { anchor-name: --toolbar; }

  .toasts {
    --toasts-inset: var(--room-top) var(--room-right) var(--room-bottom) var(--room-left);
    width: auto; max-width: none; height: auto; max-height: none; margin: 0 0.5rem 0.5rem; padding: 0;
    align-content: start; container: toasts / size; pointer-events: none;
  }
  .toast { box-sizing: border-box; width: min(100%, 21rem); margin-left: auto; pointer-events: auto; }

  /* The newest comes first, and each needs --toast-height, which a query can't name. */
  @container toasts (width < 21rem) { .toast { font-size: 0.8rem; line-height: 1.2; } }
  @container toasts (height < 13.5rem) { .toast:nth-child(n + 3) { display: none; } }
  @container toasts (height < 9rem) { .toast:nth-child(n + 2) { display: none; } }
}

/* ---- The two arrangements ---- */

/* In both, the dock holds the bucket, the card and the toolbar. It begins below the tide gauge, and
   whatever is too tall for it scrolls. A bare length in one of these sums is a gap. */
.dock { --below-tide: calc(var(--roomy-margin) + var(--tide-height) + 0.3rem); }
.dock { position: fixed; inset: var(--below-tide) var(--window-margin) var(--window-margin); display: grid; grid-template: "bucket owner" minmax(0, 1fr) "toolbar toolbar" auto / minmax(0, 1fr) auto; align-items: end; row-gap: 0.5rem; pointer-events: none; }
.dock > * { pointer-events: auto; }

/* Side by side: the bucket is at the bottom left, and the card at the bottom right. */
@media (width > 500px) {
  :root { --below-masthead: calc(var(--roomy-margin) + var(--masthead-height) + 0.5rem); }
  .owner { width: var(--card-width); }
  .bucket { max-height: calc(100% - (var(--below-masthead) - var(--below-tide))); }
  .bucket:has(~ .owner) { max-width: var(--bucket-width-by-card); }
  .toasts {
    --room-top: max(anchor(--masthead bottom), anchor(--tide bottom));
    --room-left: max(anchor(--keys right, 0.2rem), anchor(--bucket right, 0.2rem));
  }
}

/* Upright: from the top come the masthead, the bucket, the toasts, the card and the toolbar. */
@media (width <= 500px) {
  :root { --below-masthead: calc(var(--window-margin) + var(--upright-masthead-height) + 1.4rem); }
  .owner { grid-column: 1 / -1; }

  /* A full bucket leaves room for one toast, but always has room for a row of its own. */
  .bucket {
    --room-below: calc(var(--toast-height) + var(--split-toolbar-height) + var(--window-margin) + 1.05rem);
    position: fixed; top: var(--below-masthead); left: var(--window-margin);
    max-height: max(100% - var(--below-masthead) - var(--room-below), 5rem);
  }

  /* While the card is open, the bucket is one row that scrolls. */
  .bucket:has(~ .owner) { top: calc(var(--window-margin) + var(--slim-tide-height) + 0.65rem); max-width: calc(100% - 2 * var(--window-margin)); flex-wrap: nowrap; align-items: center; }
  .bucket:has(~ .owner) > * { flex: none; width: auto; }

  .toasts {
    --room-top: max(anchor(--masthead bottom), anchor(--keys bottom, 0px), anchor(--bucket bottom, 0px));
    --room-left: 0.2rem;
  }
}
