@import "stet/look";

/* Stem green on cool gray. Red is kept for trolleys that are trapped, and amber for those in the way. */
@palette { color: #17694f; gray: cool }

:root { --trapped-stripes: repeating-linear-gradient(135deg, color-mix(in oklab, var(--destructive) 17%, transparent) 0 4px, transparent 4px 9px) }
.shell > main { max-width: 90rem }
@media (width >= 64rem) { .shell > header { padding-inline: max(2.5rem, 50% - 42.5rem) } }
.day-picker input { width: auto }
@media (width < 40rem) {
  .day-picker { width: 100% }
  .day-picker input { flex: 1 0 8.5rem }
  .day-picker button:disabled { display: none }
}
@media print { .day-picker { display: none } }

/* Each planner has a hue. None is near red or amber. */
.planner-0 { --hue: 255 }
.planner-1 { --hue: 150 }
.planner-2 { --hue: 315 }
.planner-3 { --hue: 200 }
.planner-4 { --hue: 112 }
.planner-5 { --hue: 285; --chroma: .5 }
.planner-6 { --hue: 350 }
.planner-7 { --hue: 230; --chroma: .15 }

[class*="planner-"] {
  --fill: light-dark(oklch(.925 calc(.052 * var(--chroma, 1)) var(--hue)), oklch(.36 calc(.07 * var(--chroma, 1)) var(--hue)));
  --edge: light-dark(oklch(.58 calc(.14 * var(--chroma, 1)) var(--hue)), oklch(.7 calc(.12 * var(--chroma, 1)) var(--hue)));
}

.planner { white-space: nowrap }
.planner::before { content: ""; display: inline-block; width: .65em; height: .65em; margin-inline-end: .4em; border-radius: 2px; background: var(--edge) }
.load-name { overflow-wrap: anywhere }
.load-name .planner { margin-inline-start: .25rem; color: var(--muted-foreground) }
.badges { display: inline-flex; flex-wrap: wrap; gap: .25rem }
.replanned { display: block; color: var(--muted-foreground) }
td.way-out .badges { flex-wrap: nowrap }

.lane-tag { display: inline-grid; place-items: center; min-width: 2rem; height: 2rem; padding-inline: .4rem; border-radius: var(--radius); background: var(--foreground); color: var(--background); white-space: nowrap }

.offer { display: flex; align-items: center; gap: .75rem; padding: .5rem .75rem; border: 1px solid var(--border); border-radius: var(--radius); font-weight: normal }
.offer:has(:checked), .offer.current { border-color: var(--ring); background: var(--selected) }
.offer.full .lane-tag { background: var(--accent); color: var(--muted-foreground) }
.offer-text { display: grid; flex: 1; min-width: 0 }
.offer-text small { color: var(--muted-foreground) }
.verdict { font-weight: 600 }

.load-form { display: grid; grid-template-columns: minmax(0, 24rem) minmax(0, 36rem); align-items: start; gap: 1.5rem 3rem; max-width: none }
.load-form > :is(footer, .form-error, .rolled-in) { grid-column: 1 / -1 }
.rolled-in { display: flex; flex-wrap: wrap; align-items: center; justify-content: space-between; gap: .5rem }
.day-and-time > div { display: grid; grid-template-columns: 3fr 2fr; gap: 1rem }
.repeated-hour { grid-column: 1 / -1 }
.lane-choice .empty { max-width: none; border-radius: var(--radius); background: var(--muted) }
.lane-choice { display: grid; gap: .4rem }
@media (width < 50rem) { .load-form { grid-template-columns: minmax(0, 1fr) } }

.account-link { display: flex; align-items: center; gap: .5rem; color: inherit; text-decoration: none }
.short-form { max-width: 28rem }
.lane-form { align-items: start }
.lane-form > div { flex: 0 1 12rem }
.lane-form > button { margin-top: 1.6rem }

.entrance { max-width: 28rem; padding-top: 10vh }
.entrance > hgroup { text-align: center }
.entrance > hgroup svg { width: 3rem; height: 3rem; margin-inline: auto; color: var(--primary-text) }
.sign-in { width: 100%; max-width: 24rem; margin-inline: auto }
.signed-out { visibility: hidden }
.sign-in-again { width: 26rem; border: 0; background: none; box-shadow: none }
.sign-in-again[open] { display: grid; gap: 1rem }
.sign-in-again > .row { order: -1 }
.sign-in-again::backdrop { background: var(--background) }
fieldset[name=code] { display: contents }
