.band { min-width: 2px; background: var(--swatch); opacity: 0.3 }
.strip { min-width: 5px; height: 11px; margin-block: auto; border-radius: 2px; background: var(--swatch) }
button { display: flex; align-items: baseline; justify-content: space-between; gap: 0.4rem; min-height: 0; padding: 2px 0.35rem 3px 0; font: inherit; font-size: 0.75rem; text-align: start }
button span { overflow-wrap: anywhere }
button:hover span { text-decoration: underline }
small { flex: none; font-size: 0.68rem; color: var(--muted-foreground) }

@media (max-width: 640px) {
  button { flex-wrap: wrap; gap: 0 0.4rem }
}
