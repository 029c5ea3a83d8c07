.floor-and-hold-ups { display: grid; grid-template-columns: minmax(0, 1fr) 22rem; align-items: start; gap: 1.5rem; margin-top: 1.25rem }
@media (width < 70rem) { .floor-and-hold-ups { grid-template-columns: minmax(0, 1fr) } }

.floor { min-width: 0; background: var(--muted) }

.lanes { display: grid; gap: .4rem; padding-bottom: .25rem }
.ends { display: flex; justify-content: space-between; padding-inline-start: calc(var(--tag-width) + 4rem); color: var(--muted-foreground); font-size: .75rem; letter-spacing: .04em; text-transform: uppercase }
.ends span { display: flex; align-items: center; gap: .35rem }

.legend { --gap: .4rem 1rem; font-size: .82rem }
.legend i { display: inline-block; width: 1.3rem; height: .85rem; margin-inline-end: .4rem; border-radius: 3px; vertical-align: -.1rem }
.key-trapped { border: 2px solid var(--destructive); background: var(--trapped-stripes) }
.key-blocking { border: 1px solid var(--input); border-inline-end: 6px solid var(--warning-mark) }

@media (width < 40rem) {
  .floor { padding: .75rem .6rem }
  .ends { padding-inline-start: calc(var(--tag-width) + .4rem) }
  .legend .end { margin-inline-start: 0 }
}
