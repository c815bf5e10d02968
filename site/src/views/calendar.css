.panel { padding: 0; gap: 0; overflow: hidden }
header { padding: 0.5rem 0.5rem 0.5rem 0.9rem; border-bottom: 1px solid var(--border) }
.scroller { overflow-x: auto; isolation: isolate }
.sheet { --heading-width: 10.5rem; --axis-height: 3.3rem; position: relative; user-select: none; overflow: clip }
.month-line { border-right: 1px solid var(--grid-line) }
.quarter-line:not(:last-child) { border-right: 1px solid var(--border) }
.limits:not(:empty) { border-top: 1px solid var(--border) }

.axis { position: relative; height: var(--axis-height); text-align: center; white-space: nowrap }
.below-axis { top: var(--axis-height) }
/* In a quarter that is too narrow for its year, the year wraps out of sight. */
.quarter { height: 1.4rem; padding: 0.25rem 0.2rem 0; overflow: hidden; white-space: normal; font-size: 0.78rem; font-weight: 650 }
.month { padding-top: 1.4rem; overflow: hidden; font-size: 0.68rem; color: var(--muted-foreground) }

.cursor { position: absolute; inset-block: 2.4rem 0; border-left: 1px solid var(--muted-foreground) }
.cursor span { position: absolute; padding-inline: 0.3rem; background: var(--muted-foreground); color: var(--card); font-size: 0.62rem; white-space: nowrap }
.flipped span { right: 0 }

@media (max-width: 640px) {
  .sheet { --heading-width: 8.5rem }
  h2 { flex: 1 0 auto }
  .legend { order: 1; margin-inline-start: 0 }
}
