.lane-name { min-width: 4rem; font-size: 1.1rem }
.lane-length { min-width: 6rem; margin-inline-end: auto; color: var(--muted-foreground) }
.lane-places { display: flex; flex: 1 1 8rem; flex-direction: row; gap: 2px; min-width: 0 }
.lane-places i { flex: 0 1 1.6rem; height: 1rem; border-radius: 2px; background: var(--accent) }
.lane-places i:last-child { border-inline-end: 3px solid var(--foreground) }
.hint { flex-basis: 100%; max-width: none }
