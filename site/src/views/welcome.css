.notice { margin: 0 0.5rem; font-size: 0.8rem; color: #b4c6dd }
.notice button { font-size: inherit; color: white; text-decoration: underline }
.welcome { grid-column: 1 / -1; justify-items: center; padding-block: 5rem; text-align: center }
.welcome > :global(svg) { width: 3rem; height: 3rem; color: var(--wave) }
.welcome h2 { font-size: 1.3rem }
.welcome p { max-width: 28rem; margin: 0 }
.row { justify-content: center }
