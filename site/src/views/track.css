.track { position: relative; height: 36px; cursor: crosshair }
.track:hover { background: color-mix(in srgb, var(--wave) 6%, transparent) }
.hint { padding-inline: 0.75rem; line-height: 36px; font-size: 0.78rem; font-style: italic; color: var(--muted-foreground) }

.wave { container-type: inline-size; min-width: 8px; margin-block: 6px }
.wave:focus-within, .wave:has(.readout) { z-index: 2 }
button {
  position: absolute;
  inset: 0;
  display: flex;
  align-items: center;
  justify-content: center;
  width: 100%;
  min-height: 0;
  padding: 0;
  border-radius: 6px;
  background: var(--wave);
  color: white;
  box-shadow: 0 1px 2px #0d234055;
  cursor: grab;
  touch-action: pan-y;
}
button[aria-pressed="true"] { box-shadow: 0 0 0 2px var(--card), 0 0 0 4px var(--foreground) }
.short button { background: repeating-linear-gradient(135deg, var(--wave) 0 6px, #0d2340 6px 9px) }
.count { overflow: hidden; font-size: 0.75rem; font-weight: 650; white-space: nowrap; pointer-events: none }

/* A grip lies mostly outside its wave, so that even a narrow wave has a middle to hold. */
.grip { position: absolute; inset-block: -4px; width: calc(7px + min(20%, 8px)); cursor: ew-resize }
.from { left: -7px }
.to { right: -7px }
.grip::after { content: ""; position: absolute; inset-block: 11px; width: 2px; border-radius: 1px; background: #ffffff70; pointer-events: none }
.from::after { left: 10px }
.to::after { right: 10px }

@container (width < 42px) {
  .grip::after { display: none }
  .short .count { position: absolute; left: calc(100% + 7px); color: var(--late) }
}
@container (width < 24px) {
  .count { position: absolute; left: calc(100% + 7px); color: var(--foreground) }
}

.readout {
  position: absolute;
  left: calc(100% + 10px);
  padding-inline: 0.5rem;
  border-radius: 6px;
  background: var(--foreground);
  color: var(--card);
  font-size: 0.75rem;
  line-height: 24px;
  white-space: nowrap;
  pointer-events: none;
}
.readout.before { left: auto; right: calc(100% + 10px) }
