.lane { position: relative; border-top: 1px solid var(--border) }
.name { display: flex; align-items: center; justify-content: space-between; gap: 0.4rem }
.name > :first-child { overflow: hidden; text-overflow: ellipsis; white-space: nowrap }
.batch { padding: 0 0.35rem 5px 0; font-size: 0.75rem; color: var(--muted-foreground); font-variant-numeric: tabular-nums }
svg { display: block; width: 100%; height: 11px; margin-top: 2px }
g { fill: var(--swatch) }
rect { opacity: 0.17 }
.batch button { display: block; min-height: 0; padding: 0; font: inherit; color: inherit; text-align: start }
.batch button:hover { color: var(--foreground); text-decoration: underline }

@media (max-width: 640px) {
  .name > h3:first-child { font-size: 0.75rem; line-height: 1.15; white-space: normal }
}
