.stats dd { font-size: 1.35rem; overflow-wrap: anywhere }
.note { display: flex; gap: .5rem; white-space: pre-wrap; overflow-wrap: anywhere }
.columns { --column-width: 28rem; margin-top: 2rem }
h2:not(:first-child) { margin-top: 1.5rem }
.drawing { padding: .75rem; border-radius: var(--radius); background: var(--muted) }
.last-change { font-size: .85rem }
