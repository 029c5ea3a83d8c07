aside { --gap: .6rem }
aside h2 { font-size: 1rem }
.empty { display: flex; align-items: center; justify-content: center; gap: .5rem }
.empty > :global(svg) { flex: none; margin: 0 }
.hold-up { display: grid; gap: .5rem; padding: .8rem 1rem }
.hold-up > * { margin: 0 }
.hold-up.past { background: none; box-shadow: none }
.hold-up .link { font-weight: 650 }
.hold-up dl { display: grid; grid-template-columns: auto minmax(0, 1fr); align-items: baseline; gap: .15rem .75rem; font-size: .88rem }
.hold-up dt { color: var(--muted-foreground); font-weight: normal }
.hold-up dd { display: grid; margin: 0 }
.advice { flex-wrap: nowrap; padding-top: .5rem; border-top: 1px solid var(--border); font-size: .85rem }
.advice p { flex: 1 }
.advice > :global(svg) { flex: none; color: var(--primary-text) }

@media (width < 40rem) {
  .stats { grid-template-columns: repeat(3, minmax(0, 1fr)); gap: .75rem }
  .stats dt { min-height: 2.6em; font-size: .75rem; line-height: 1.3 }
  .stats dd:first-of-type { font-size: 1rem }
  .stats dd + dd { font-size: .72rem }
}
