.track { position: relative; height: 36px; cursor: crosshair; font-size: 0.75rem; font-weight: 650 }
.track:hover { background: color-mix(in srgb, var(--wave) 6%, transparent) }
.hint { padding-inline: 0.75rem; line-height: 36px; font-size: 0.78rem; font-style: italic; font-weight: 400; color: var(--muted-foreground) }

/* In these two, 1em is the width of the wave's size, so that a query can ask whether it fits. */
.wave, .room { container-type: inline-size; font-size: calc(var(--characters) * 1ch) }
.wave { --narrowest: 8px; margin-block: 6px }
.wave:focus-within, .wave:has(.readout) { z-index: 2 }
button {
  position: absolute;
  inset: 0;
  display: flex;
  align-items: center;
  justify-content: center;
  width: 100%;
  min-width: var(--narrowest);
  min-height: 0;
  padding: 0;
  border-radius: 6px;
  background: var(--wave);
  color: white;
  font-size: 0.75rem;
  font-weight: 650;
  box-shadow: 0 1px 2px #0d234055;
  cursor: grab;
  touch-action: pan-y;
}
button[aria-pressed="true"] { box-shadow: 0 0 0 2px var(--card), 0 0 0 4px var(--foreground) }
.short button { background: repeating-linear-gradient(135deg, var(--wave) 0 6px, #0d2340 6px 9px) }
.room { z-index: 1; display: flex; justify-content: center; width: 100%; pointer-events: none }
.count { font-size: 0.75rem; font-variant-numeric: tabular-nums; white-space: nowrap }

/* A grip leaves the middle of its own bar free to hold, and has at most half of the gap to the next
   bar, so it never covers one. --since-start and --since-end are the distances back to the previous
   wave's ends, and --reach is on to the next one's start, all in lengths of this wave. */
.grip {
  --inside: min(20%, (100% - var(--narrowest)) / 2, 8px);
  --outside: clamp(0px, var(--gap-to-bar) / 2, 7px);
  position: absolute;
  inset-block: -4px;
  width: calc(var(--inside) + var(--outside));
  cursor: ew-resize;
}
.from {
  --gap-to-bar: min(var(--since-end, 99) * 100cqw, var(--since-start, 99) * 100cqw - var(--narrowest));
  right: calc(100% - var(--inside));
}
.to {
  --gap-to-bar: calc(var(--reach) * 100cqw - 100%);
  left: calc(100% - var(--inside));
}
.grip::after { content: ""; position: absolute; inset-block: 11px; width: 2px; border-radius: 1px; background: #ffffff70; pointer-events: none }
.from::after { right: 3px }
.to::after { left: 3px }

@container (width < 42px) {
  .grip::after { display: none }
}

@container (width < calc(1em + 8px)) {
  .room {
    position: absolute;
    left: calc(100% + 7px);
    justify-content: start;
    width: calc(var(--reach) * 100cqw - 100% - 13px);
    color: var(--foreground);
  }
  .short .room { color: var(--late) }
}
@container (width < 1em) {
  .count { display: none }
}

.readout {
  position: absolute;
  left: calc(100% + 10px);
  padding-inline: 0.5rem;
  border-radius: 6px;
  background: var(--foreground);
  color: var(--card);
  font-size: 0.75rem;
  font-weight: 400;
  line-height: 24px;
  white-space: nowrap;
  pointer-events: none;
}
.readout.before { left: auto; right: calc(100% + 10px) }
