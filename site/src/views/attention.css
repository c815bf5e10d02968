p { margin: 0 }
.findings { display: grid; gap: 0.7rem; max-height: 19rem; margin: -3px; padding: 3px; overflow-y: auto }
li { display: flex; align-items: center; gap: 0.55rem; margin: 0; font-size: 0.8rem; line-height: 1.3 }
li > :global(svg) {
  flex: none;
  width: 1.8rem;
  height: 1.8rem;
  padding: 0.4rem;
  border-radius: 8px;
  background: color-mix(in srgb, var(--swatch) 16%, transparent);
  color: color-mix(in srgb, var(--swatch) 75%, var(--foreground));
}
li p { display: grid; flex: 1; overflow-wrap: anywhere }
li button { flex: none; padding-inline: 0.5rem; font-size: 0.75rem }
small, .help { font-size: 0.74rem; color: var(--muted-foreground) }
.all-clear { display: flex; align-items: center; gap: 0.7rem }
.all-clear > :global(svg) { flex: none; width: 2rem; height: 2rem; color: var(--free) }
