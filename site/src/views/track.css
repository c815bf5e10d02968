.track { position: relative; height: 38px }
.wave {
  display: flex;
  align-items: center;
  justify-content: center;
  min-width: 4px;
  margin-block: 6px;
  border-radius: 6px;
  background: var(--wave);
  color: white;
  box-shadow: 0 1px 2px #0d234055;
}
.short { background: repeating-linear-gradient(135deg, var(--wave) 0 6px, #0d2340 6px 9px) }
.count { overflow: hidden; font-size: 0.75rem; font-weight: 650; white-space: nowrap }
