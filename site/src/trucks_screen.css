.summary { max-width: none; color: var(--muted-foreground) }
.sheet { max-width: none; padding: 0; list-style: none }
.sheet li { display: grid; grid-template-columns: 3.5rem minmax(3rem, auto) 1fr 1fr; align-items: baseline; gap: .35rem 1rem; margin: 0; padding: .7rem .75rem; border-top: 1px solid var(--border); break-inside: avoid }
.sheet li:has(.danger) { background: color-mix(in oklab, var(--destructive-soft) 55%, transparent) }
.sheet time { font-size: 1.15rem; font-weight: 650; font-variant-numeric: tabular-nums }
.sheet .lane-tag { justify-self: start }
.going-out, .pulls { display: grid; justify-items: start; gap: .15rem }
.going-out small { color: var(--muted-foreground); white-space: pre-wrap; overflow-wrap: anywhere }
.past time { color: var(--muted-foreground); font-weight: normal; text-decoration: line-through }

@media screen and (width < 40rem) {
  .sheet li { grid-template-columns: 3.5rem auto 1fr; column-gap: .5rem }
  .pulls { grid-column: 3 }
}
