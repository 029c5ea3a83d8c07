.hours { display: flex; flex-wrap: wrap; align-items: end; gap: .5rem 1.25rem }
.readout { display: flex; align-items: center; gap: .75rem; padding-bottom: .6rem }
.readout output { font-size: 2rem; font-weight: 650; font-variant-numeric: tabular-nums; line-height: 1 }
.scale { display: grid; flex: 1 1 18rem }
.scale input { width: 100%; margin: 0 }

/* These are inset by half of the slider's thumb, so that they line up with it. */
.bars, .ticks { position: relative; margin-inline: 8px }
.bars { height: 1.5rem }
.bars button { position: absolute; bottom: 0; width: .6rem; min-height: 0; border-radius: 3px 3px 0 0; background: var(--destructive); translate: -50% }
.ticks { height: 1.1rem; color: var(--muted-foreground); font-size: .72rem }
.ticks span { position: absolute; translate: -50% }
.ticks span:first-child { translate: -8px }

@media (width < 40rem) { .ticks span:nth-child(even) { display: none } }
