.lane { --gutter: 2px; --inset: .4rem; --mark: 6px; display: grid; grid-template-columns: var(--tag-width, auto) 3rem minmax(0, 1fr); align-items: center; gap: .5rem }
.taken { color: var(--muted-foreground); font-size: .8rem; font-variant-numeric: tabular-nums; text-align: center }
.track { container-type: inline-size; display: flex; align-items: center; height: 3.25rem }

/* A lane has a wall on three sides. Its places share what the back wall and the padding leave. */
.places { --place: calc((100cqw - 11px) / var(--scale)); display: grid; grid-template-columns: repeat(var(--length), var(--place)); height: 100%; padding: 3px; border: 1px solid var(--input); border-inline-start: 0; border-inline-end: 5px solid var(--foreground); background: var(--card) }
.free { margin: var(--gutter) min(var(--gutter), var(--place) / 8); border: 1px dashed var(--border); border-radius: 4px }

/* Its margins, padding and marks shrink with it, or a narrow load would cover its neighbors. */
.load { --width: calc(var(--place) * var(--trolleys)); container-type: inline-size; grid-column: span var(--trolleys); position: relative; isolation: isolate; display: grid; align-content: center; min-width: 0; margin-inline: min(1px, var(--width) / 16); padding-inline: clamp(0px, var(--width) / 4 - 1.5px, var(--inset)); border: 1px solid var(--edge); border-radius: 5px; background: var(--fill); color: var(--foreground); line-height: 1.2; text-decoration: none }
.load:hover { filter: brightness(.96) }
.load > :is(b, small) { overflow: hidden; white-space: nowrap; text-overflow: ellipsis }
.load > b { font-size: .82rem; font-weight: 600 }
.load > small { color: inherit; font-size: .72rem; opacity: .85 }
.load :global(svg) { display: inline; width: .85rem; height: .85rem; margin-inline-end: .2rem; vertical-align: -.1rem }
@container (width < .4rem) { .load > :is(b, small) { display: none } }

/* Each trolley is a cell of its load, with a pair of wheels. */
.trolleys { position: absolute; inset: 0; z-index: -1; display: flex }
.trolleys > i { flex: 1; background: radial-gradient(circle, var(--edge) 1.5px, transparent 2px) left bottom / 50% 7px repeat-x }
.trolleys > i + i { border-inline-start: 1px solid color-mix(in oklab, var(--edge) 25%, transparent) }

.blocking { border-inline-end: min(var(--mark), var(--width) / 4) solid var(--warning-mark) }
.trapped { outline: 2px solid var(--destructive); outline-offset: -2px; background: var(--trapped-stripes), var(--fill) }
.trapped > b > :global(svg:first-child) { color: var(--destructive) }
.trapped:focus-visible { outline: 3px solid var(--ring); outline-offset: 1px }

/* On a phone the count goes under the lane's name, which leaves more of the width to its places. */
@media (width < 40rem) {
  .lane { --gutter: 1px; --inset: .2rem; --mark: 4px; grid-template-columns: var(--tag-width, auto) minmax(0, 1fr); gap: 0 .4rem }
  .taken { grid-row: 2; font-size: .68rem }
  .track { grid-area: 1 / 2 / span 2 }
  .load > b { font-size: .72rem }
  .load > small { font-size: .66rem }
}
