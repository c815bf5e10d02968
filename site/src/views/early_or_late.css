.stale { opacity: 0.35 }
.curve { position: relative; height: 72px }
.week {
  position: absolute;
  inset-block: 0;
  display: flex;
  flex-direction: column;
  align-items: stretch;
  justify-content: flex-end;
  gap: 0;
  min-width: 0;
  padding: 0 0.5px;
  border-bottom: 3px solid var(--border);
  border-radius: 0;
}
.week span { background: var(--swatch) }
.week:hover, .now { border-color: var(--wave); background: color-mix(in srgb, var(--wave) 25%, transparent) }
.crowded { --swatch: repeating-linear-gradient(0deg, #8894a488 0 1px, transparent 1px 3px) }
.week.crowded:not(:hover) { background: var(--swatch) }
.ends { display: grid; grid-template-columns: 1fr auto 1fr; font-size: 0.72rem; color: var(--muted-foreground) }
.ends > :last-child { text-align: end }
.moves { display: flex; gap: 0.5rem }
.moves button { flex: 1; flex-direction: column; gap: 0; height: auto; padding-block: 0.3rem; font-size: 0.75rem; font-weight: 400; white-space: normal }
