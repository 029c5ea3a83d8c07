.summary { max-width: none; color: var(--muted-foreground) }
.sheet { max-width: none; padding: 0; list-style: none }
.sheet li { display: grid; grid-template-columns: 3.5rem 4rem minmax(3rem, auto) 1fr 1fr; align-items: baseline; gap: .35rem 1rem; margin: 0; padding: .7rem .75rem; border-top: 1px solid var(--border); break-inside: avoid }
.sheet li:has(.danger) { background: color-mix(in oklab, var(--destructive-soft) 55%, transparent) }
.sheet time { font-size: 1.15rem; font-weight: 650; font-variant-numeric: tabular-nums }
.sheet .lane-tag { justify-self: start }
.going-out, .pulls { display: grid; justify-items: start; gap: .15rem }
.going-out small { color: var(--muted-foreground); white-space: pre-wrap; overflow-wrap: anywhere }
.leaving { display: flex; flex-wrap: wrap; align-items: baseline; gap: .15rem .75rem }
@media print { .late { display: none } }

/* A word and an outline tell the two kinds of row apart, since paper may have no color. */
.direction { padding: .1rem .35rem; border: 1.5px solid transparent; border-radius: var(--radius); font-weight: 600; white-space: nowrap }
.direction > :global(svg) { display: inline; margin-inline-end: .3rem; vertical-align: -.15em }
.arrival .direction { border-color: currentColor; color: var(--primary-text) }

.past time { color: var(--muted-foreground); font-weight: normal; text-decoration: line-through }

@media screen and (width < 40rem) {
  .sheet li { grid-template-columns: 4rem auto 1fr; column-gap: .5rem }
  .direction { grid-area: 2 / 1 }
  .pulls, .roll-in { grid-column: 3 }
}
