.floor { min-width: 0; background: var(--muted) }

.hours { display: flex; flex-wrap: wrap; align-items: end; gap: .5rem 1.25rem }
.readout { display: flex; align-items: center; gap: .75rem; padding-bottom: .6rem }
.readout output { font-size: 2rem; font-weight: 650; font-variant-numeric: tabular-nums; line-height: 1 }
.scale { display: grid; flex: 1 1 18rem }
.scale input { width: 100%; margin: 0 }

/* These are inset by half of the slider's thumb, so that they line up with it. */
.ticks { position: relative; height: 1.1rem; margin-inline: 8px; color: var(--muted-foreground); font-size: .72rem }
.ticks span { position: absolute; translate: -50% }
.ticks span:first-child { translate: -8px }

.lanes { display: grid; gap: .4rem; overflow-x: auto; padding-bottom: .25rem }
.ends { display: flex; justify-content: space-between; padding-inline-start: calc(var(--tag-width) + 4rem); color: var(--muted-foreground); font-size: .75rem; letter-spacing: .04em; text-transform: uppercase }
.ends span { display: flex; align-items: center; gap: .35rem }

.legend { --gap: .4rem 1rem; font-size: .82rem }
.legend i { display: inline-block; width: 1.3rem; height: .85rem; margin-inline-end: .4rem; border-radius: 3px; vertical-align: -.1rem }
.key-trapped { border: 2px solid var(--destructive); background: var(--trapped-stripes) }
.key-blocking { border: 1px solid var(--input); border-inline-end: 6px solid var(--warning-mark) }
