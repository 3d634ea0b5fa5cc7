@import "stet/look";
@palette { color: #2bb5a8 }

:root { --radius: 10px; --font-size: 14px; --font-heading: "Iowan Old Style", Palatino, Georgia, serif; --cream: #fdf3d3; }
html, body { margin: 0; height: 100%; overflow: hidden; background: #0d4a63; }
canvas { position: fixed; inset: 0; width: 100%; height: 100%; touch-action: none; }
canvas.can-grab { cursor: grab; }
canvas.grabbing { cursor: grabbing; }

.panel { position: fixed; box-sizing: border-box; padding: 0.6rem 0.9rem; border-radius: 14px; background: #072733e6; box-shadow: 0 0 0 1px #ffffff1c, 0 6px 20px #0004; font-variant-numeric: tabular-nums; }
.panel progress { width: 100%; }
.no-gpu { top: 45%; left: 50%; translate: -50%; pointer-events: none; }

.sight { position: fixed; width: 18px; height: 18px; translate: -50% -50%; border: 3px solid white; border-radius: 50%; box-shadow: 0 0 0 2px #072733, inset 0 0 0 2px #072733; }
.keys { top: 7rem; left: 1rem; max-width: 14rem; margin: 0; font-size: 0.8rem; }
.sight, .keys { pointer-events: none; }
canvas:not(:focus-visible) ~ :is(.sight, .keys) { display: none; }

.masthead { top: 1rem; left: 1rem; max-width: 18rem; pointer-events: none; }
.masthead h1 { margin: 0; font-size: 1.6rem; font-style: italic; color: var(--cream); }
.masthead p { margin: 0.15rem 0 0; font-size: 0.8rem; }

/* The gauge grows wider to hold its words, and never taller. */
.tide { top: 1rem; right: 1rem; min-width: 13.5rem; display: grid; grid-template-columns: 1fr auto; gap: 0.4rem; white-space: nowrap; }
.tide progress { grid-column: 1 / -1; }

/* The dock begins below the tide gauge, and whatever is too tall for it scrolls. */
.dock { position: fixed; inset: 4.6rem 0.7rem 0.7rem; display: grid; grid-template: "bucket owner" minmax(0, 1fr) "toolbar toolbar" auto / minmax(0, 1fr) auto; align-items: end; row-gap: 0.5rem; pointer-events: none; }
.dock > * { pointer-events: auto; }
.dock > .panel { position: static; }

.toolbar { grid-area: toolbar; justify-self: center; padding: 0.4rem 0.6rem; display: flex; flex-wrap: wrap; justify-content: center; align-items: center; gap: 0.4rem 1.1rem; }
.set-height { display: flex; align-items: center; gap: 0.6rem; white-space: nowrap; }
.set-height input { width: 7rem; }

.bucket { grid-area: bucket; max-width: 15rem; max-height: calc(100% - 2.4rem); overflow: auto; display: flex; flex-wrap: wrap; gap: 0.4rem; }
.bucket h2 { margin: 0; width: 100%; font-size: 1rem; }

.owner { grid-area: owner; width: 18rem; max-height: 100%; overflow: auto; display: grid; gap: 0.45rem; }
.owner header { display: flex; justify-content: space-between; align-items: center; margin-bottom: -0.45rem; }
.owner :is(h2, p) { margin: 0; }
.owner h2 { font-size: 1.4rem; font-style: italic; color: var(--cream); }
.hungry { margin: 0 auto 0 0.6rem; padding: 0 0.5rem; border-radius: 1rem; background: #e9a3ff; color: #2a0b36; font-size: 0.8rem; }
.gauge { display: grid; grid-template-columns: 7.2rem 1fr 3.2rem; align-items: center; }
.gauge b { text-align: right; font-weight: 500; }
.shares { display: flex; height: 0.5rem; margin-top: 0.2rem; border-radius: 1rem; overflow: hidden; background: #ffffff1c; }
.shares i { background: currentColor; }
.legend { display: flex; justify-content: space-between; margin: 0; padding: 0; list-style: none; font-size: 0.75rem; }
.legend li { margin: 0; }
.eating { color: #a5e06a; }
.poaching, .skidding { color: #e9a3ff; }
.patrolling, .shoving { color: #ffab85; }
.homing { color: #ffe27a; }

.ledger { --background: #0a2c38; --card: #0a2c38; --popover: #0a2c38; --ledger-padding: 1.5rem; width: 37.5rem; padding: var(--ledger-padding); font-variant-numeric: tabular-nums; }
.ledger h2 { margin: 0; font-size: 1.4rem; font-style: italic; color: var(--cream); }
.ledger tbody :is(td, th) { height: auto; padding-block: 0.3rem; }
.ledger .gone { white-space: normal; }

/* The headings stay in sight as the ledger scrolls. */
.ledger .data-table { overflow: visible; }
.ledger thead { position: sticky; top: calc(-1 * var(--ledger-padding)); z-index: 1; background: var(--background); }
.ledger th { position: static; }

.totals { display: grid; grid-template-columns: repeat(auto-fit, minmax(7.5rem, 1fr)); gap: 0.5rem; }
.totals dd { margin: 0; font-weight: 600; }

.toasts { --toasts-inset: 5rem 1rem auto auto; }
main:has(.ledger) .toasts { display: none; }

@media (max-width: 700px) {
  .masthead { top: 0.7rem; left: 0.7rem; max-width: calc(100% - 9.3rem); padding-inline: 0.55rem; }
  .masthead h1 { font-size: min(1.2rem, 5.3vw); line-height: 1.55rem; white-space: nowrap; overflow: hidden; text-overflow: ellipsis; }
  .tide { top: 0.7rem; right: 0.7rem; min-width: 7.6rem; padding-inline: 0.55rem; gap: 0.15rem 0; font-size: 0.8rem; }
  .tide strong { display: none; }
  .toolbar { width: 100%; gap: 0.4rem 0.2rem; }
  .toolbar button { padding-inline: 0.45rem; }
  .set-height { order: 1; width: 100%; justify-content: center; }
}

/* In a small window the card is compact, and the hints and the bucket make room for it. */
@media (max-width: 800px), (max-height: 500px) {
  .owner { width: 17rem; padding-block: 0.15rem 0.35rem; gap: 0.1rem; font-size: 0.8rem; line-height: 1.2; }
  .owner header { margin-bottom: -0.1rem; }
  .shares { margin-top: 0; }
  .owner h2 { font-size: 1.2rem; }
  main:has(.owner) :is(.masthead p, .keys) { display: none; }
  .bucket:has(~ .owner) { max-width: 7.5rem; padding: 0.4rem; }
  .bucket:has(~ .owner) h2 { font-size: 0.8rem; white-space: nowrap; }
}

/* On a phone, the toolbar keeps to one row sideways and two upright. */
@media (max-width: 800px) and (max-height: 500px), (max-width: 500px) {
  .toolbar { padding-inline: 0.4rem; gap: 0.2rem; }
  .toolbar :is(button, label) { padding-inline: 0.35rem; font-size: 0.8rem; }
}

@media (max-height: 500px) {
  .set-height { order: 0; width: auto; }
}

@media (max-width: 500px) {
  .owner { grid-column: 1 / -1; width: auto; }
  .keys { top: 8.5rem; }
  .dock > .bucket { position: fixed; top: 8.5rem; left: 0.7rem; max-height: max(100% - 20rem, 5rem); }
  .dock > .bucket:has(~ .owner) { top: 4.1rem; max-width: calc(100% - 1.4rem); flex-wrap: nowrap; align-items: center; }
  .bucket:has(~ .owner) > * { flex: none; width: auto; }
}

/* In a narrow ledger each row takes two lines, with the name above its four figures. */
@media (max-width: 639px) {
  .ledger { --ledger-padding: 0.7rem; max-width: calc(100% - 1rem); }
  .ledger :is(table, thead, tbody) { display: block; }
  .ledger tr { display: grid; grid-template-columns: repeat(4, minmax(0, 1fr)); }
  .ledger tr > :is(th, td) { height: auto; padding: 0 0 0.3rem; }
  .ledger tr > :first-child { grid-column: 1 / -1; padding: 0.3rem 0 0; border: none; }
  .ledger td:first-child { font-weight: 600; }
  .ledger th button { width: min-content; margin: 0; padding: 0; gap: 0; font-size: 0.75rem; white-space: normal; text-align: inherit; }
  .ledger th.numeric button { height: 2.25rem; align-items: start; }
}

/* The toasts' list fills the room that the panels leave, which is usually between the gauge and the card. */
@supports (anchor-name: --tide) {
  .masthead { anchor-name: --masthead; }
  .tide { anchor-name: --tide; }
  .keys { anchor-name: --keys; }
  .bucket { anchor-name: --bucket; }
  .owner { anchor-name: --owner; }
  .toolbar { anchor-name: --toolbar; }

  .toasts {
    --top: max(anchor(--masthead bottom), anchor(--tide bottom));
    --right: 0.2rem;
    --bottom: anchor(--owner top, anchor(--toolbar top));
    --left: max(anchor(--keys right, 0.2rem), anchor(--bucket right, 0.2rem));
    --toasts-inset: var(--top) var(--right) var(--bottom) var(--left);
    width: auto; max-width: none; height: auto; max-height: none; margin: 0 0.5rem 0.5rem; padding: 0;
    align-content: start; container: toasts / size; pointer-events: none;
  }
  .toast { box-sizing: border-box; width: min(100%, 21rem); margin-left: auto; pointer-events: auto; }

  /* In a low window that's beside the card, and on an upright phone it's below the bucket. */
  @media (min-width: 640px) and (max-height: 699px) {
    .toasts { --right: anchor(--owner left, 0.2rem); --bottom: anchor(--toolbar top); }
  }
  @media (max-width: 500px) {
    .toasts { --top: max(anchor(--masthead bottom), anchor(--keys bottom, 0px), anchor(--bucket bottom, 0px)); --left: 0.2rem; }
  }

  /* The newest comes first, and each needs up to 4.5rem. */
  @container toasts (width < 21rem) { .toast { font-size: 0.8rem; line-height: 1.2; } }
  @container toasts (height < 13.5rem) { .toast:nth-child(n + 3) { display: none; } }
  @container toasts (height < 9rem) { .toast:nth-child(n + 2) { display: none; } }
}
