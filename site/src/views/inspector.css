header { display: flex; align-items: center; margin-block: -0.25rem }
h2 { flex: 1; overflow-wrap: anywhere }
p { margin: 0; font-size: 0.8rem }
.fields { gap: 0.5rem; font-size: 0.8rem }
.fields button { align-self: end; width: 100% }
.shortfall { display: flex; align-items: center; gap: 0.5rem; padding: 0.5rem 0.65rem; border-radius: 8px; background: color-mix(in srgb, var(--early) 20%, transparent) }
.shortfall button { flex: none }

.picks { display: grid; gap: 0.6rem; margin: 0; padding: 0 }
.picks li { display: grid; grid-template-columns: 1fr auto; align-items: baseline; gap: 0 0.5rem; margin: 0; font-size: 0.75rem }
.picks li > :nth-child(even) { text-align: end }
strong { font-size: 0.85rem; overflow-wrap: anywhere }
small { font-size: inherit; color: var(--muted-foreground) }
