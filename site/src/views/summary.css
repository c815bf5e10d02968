/* The masthead is dark in either color scheme. */
.summary {
  color: white;
  display: grid;
  grid-template-columns: repeat(auto-fit, minmax(9.5rem, 1fr));
  gap: 0.75rem 0;
  margin: 0;
}
.summary > div { padding-inline: 0.9rem 0.25rem; border-inline-start: 1px solid #ffffff26 }
dt, .note { color: #b4c6dd; font-size: 0.8rem; font-weight: 400 }
dd { margin: 0 }
.figure { font-size: 1.65rem; font-weight: 650; line-height: 1.25; letter-spacing: -0.02em; font-variant-numeric: tabular-nums }
.summary .early { color: #f7c469 }
.summary .late { color: #ff949b }

@media (max-width: 640px) {
  .summary { display: flex; flex-wrap: wrap }
  .summary > div { flex: auto; padding-inline-start: 0.5rem }
  dt, .note { font-size: 0.7rem }
  .figure { font-size: 1.25rem }
}
