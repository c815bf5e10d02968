.lane { border-top: 1px solid var(--border) }
.name { display: flex; align-items: center; justify-content: space-between; gap: 0.4rem }
.name > :first-child { overflow: hidden; text-overflow: ellipsis; white-space: nowrap }
.batch { padding: 0 0.35rem 5px 0; font-size: 0.75rem; color: var(--muted-foreground); font-variant-numeric: tabular-nums }
svg { display: block; width: 100%; height: 11px; margin-top: 2px }
g { fill: var(--swatch) }
rect { opacity: 0.17 }
