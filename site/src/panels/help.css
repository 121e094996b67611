.help { width: min(42rem, 94vw); max-width: none; background: var(--card-paper) }
h2 { outline: none }
p, ul { line-height: 1.35 }
.keys { font-size: 0.9rem }
