.summary {
  display: grid;
  grid-template-columns: repeat(auto-fit, minmax(9.5rem, 1fr));
  gap: 0.75rem 0;
  margin: 0;
}
.summary > div { padding-inline: 0.9rem 0.25rem; border-inline-start: 1px solid var(--border) }
dt, .note { color: var(--muted-foreground); font-size: 0.8rem; font-weight: 400 }
dd { margin: 0 }
.figure { font-size: 1.65rem; font-weight: 650; line-height: 1.25; letter-spacing: -0.02em; font-variant-numeric: tabular-nums }
