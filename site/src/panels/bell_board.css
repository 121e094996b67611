.board {
  padding: 6px 10px 8px;
  border: 3px solid #2c1a10;
  border-radius: 0 0 10px 10px;
  background: linear-gradient(#573220, #3f2316);
  box-shadow: inset 0 0 0 1px #8a6444;
  color: #f3e6c8;
}

.bells { contain: layout; container-type: inline-size; display: grid; grid-template-columns: repeat(14, minmax(0, 1fr)); gap: 2px }
.bells > button { display: block; width: 100%; padding: 0; border-radius: 6px; color: inherit }
.bells > button:hover { background: #ffffff14 }
.bell { display: grid; justify-items: center; font-size: min(0.75rem, 1.85cqi); line-height: 1.35 }
.bell svg { width: 100%; max-width: 52px; height: auto; overflow: visible }
.swing { fill: #a9853c; transform-origin: 0 9px }
.swinging .swing { fill: #ffd45e; filter: drop-shadow(0 0 4px #ffcf4d) }
.plate { width: 96%; border-radius: 2px; background: #efe3c4; color: #2b241d; text-align: center }
.swinging .plate { background: #b3382c; color: #fff }
.state { contain: strict; width: 100%; text-align: center; height: 1.35em; white-space: nowrap; font-variant-numeric: tabular-nums }

footer { display: flex; flex-wrap: wrap; align-items: center; gap: 2px 10px; font-size: 0.875rem }
footer p { margin: 0 }
.rule { flex: 1 1 14em; line-height: 1.1 }
.ringing-count { min-width: 8em; color: #ffd45e; font-weight: 700 }
footer button { margin-inline-start: auto; border-color: var(--brass); background: var(--brass); color: #2b1a10 }

@media (prefers-reduced-motion: no-preference) {
  .swinging:not(.still) .swing { animation: jangle 0.16s ease-in-out alternate infinite }
}

@keyframes jangle { from { rotate: -20deg } to { rotate: 20deg } }

@media (max-width: 720px) {
  .bells { grid-template-columns: repeat(7, minmax(0, 1fr)) }
  .bell { font-size: 0.75rem }
}
