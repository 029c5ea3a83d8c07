.lane { display: grid; grid-template-columns: var(--tag-width, auto) 3rem minmax(min-content, 1fr); align-items: center; gap: .5rem }
.taken { color: var(--muted-foreground); font-size: .8rem; font-variant-numeric: tabular-nums; text-align: center }
.track { display: flex; align-items: center; height: 3.25rem }

/* A lane has a wall on three sides. */
.places { display: grid; height: 100%; padding: 3px; border: 1px solid var(--input); border-inline-start: 0; border-inline-end: 5px solid var(--foreground); background: var(--card) }
.free { margin: 2px; border: 1px dashed var(--border); border-radius: 4px }

.load { position: relative; isolation: isolate; display: grid; align-content: center; min-width: 0; margin-inline: 1px; padding-inline: .4rem; border: 1px solid var(--edge); border-radius: 5px; background: var(--fill); color: var(--foreground); line-height: 1.2; text-decoration: none }
.load:hover { filter: brightness(.96) }
.load > :is(b, small) { overflow: hidden; white-space: nowrap; text-overflow: ellipsis }
.load > b { font-size: .82rem; font-weight: 600 }
.load > small { color: inherit; font-size: .72rem; opacity: .85 }
.load :global(svg) { display: inline; width: .85rem; height: .85rem; margin-inline-end: .2rem; vertical-align: -.1rem }

/* Each trolley is a cell of its load, with a pair of wheels. */
.trolleys { position: absolute; inset: 0; z-index: -1; display: flex }
.trolleys > i { flex: 1; background: radial-gradient(circle, var(--edge) 1.5px, transparent 2px) left bottom / 50% 7px repeat-x }
.trolleys > i + i { border-inline-start: 1px solid color-mix(in oklab, var(--edge) 25%, transparent) }

.blocking { border-inline-end: 6px solid var(--warning-mark) }
.trapped { outline: 2px solid var(--destructive); outline-offset: -2px; background: var(--trapped-stripes), var(--fill) }
.trapped > b > :global(svg:first-child) { color: var(--destructive) }
.trapped:focus-visible { outline: 3px solid var(--ring); outline-offset: 1px }

/* On a phone the count goes under the lane's name, so that the whole lane is in view. */
@media (width < 40rem) {
  .lane { grid-template-columns: var(--tag-width, auto) minmax(min-content, 1fr); gap: 0 .4rem }
  .taken { grid-row: 2; font-size: .68rem }
  .track { grid-area: 1 / 2 / span 2 }
  .free { margin: 1px }
  .load { padding-inline: .2rem }
  .load > b { font-size: .72rem }
  .load > small { font-size: .66rem }
  .blocking { border-inline-end-width: 4px }
}
