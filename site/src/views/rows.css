.calendar-row { display: grid; grid-template-columns: var(--heading-width) minmax(0, 1fr) }
.row-heading {
  position: sticky;
  left: 0;
  z-index: 4;
  display: grid;
  grid-template-columns: minmax(0, 1fr);
  align-content: center;
  padding-inline: 0.9rem 0.6rem;
  border-right: 1px solid var(--border);
  background: var(--card);
  line-height: 1.3;
}
.row-track { position: relative }
.during { position: absolute; inset-block: 0 }
