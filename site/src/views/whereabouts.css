.place-supported { --swatch: var(--free) }
.place-unsupported { --swatch: var(--late) }
.place-wiping { --swatch: var(--wave) }
.place-spare { --swatch: var(--spare) }
.place-recycled { --swatch: light-dark(#c3ccd8, #46505e) }

input { width: 100%; margin: 0 }
.shares { display: flex; height: 1.1rem; overflow: hidden; border-radius: 5px }
.shares div { background: var(--swatch) }
.legend { display: grid; font-size: 0.8rem }
b { margin-inline-start: auto; color: var(--foreground); font-variant-numeric: tabular-nums }
.all { padding-top: 0.25rem; border-top: 1px solid var(--border) }
