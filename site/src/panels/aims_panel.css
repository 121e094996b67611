.sheet { padding: 12px 14px }
ul { margin: 0 0 14px; padding: 0; list-style: none }
.aim { display: grid; grid-template-columns: 22px 1fr auto; align-items: center; gap: 0 8px; margin: 0 0 12px }
.aim p, progress { grid-column: 2 / -1; width: 100%; margin: 0 }
.aim p { color: var(--faded); font-size: 0.875rem }
.met { color: #2c6a4c }
h3 { margin: 0; color: inherit; font-size: 1.02rem; letter-spacing: 0 }
