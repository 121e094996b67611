.rush-hours { margin: 0; padding: 0 14px 8px; font-size: 0.75rem; font-variant-numeric: lining-nums tabular-nums; line-height: 1.15 }
figcaption { margin: 0; color: var(--faded); font-size: 0.8rem }
figcaption span { font-weight: 700 }
ol { display: grid; grid-template-columns: repeat(16, minmax(0, 1fr)); gap: 4px 1px; margin: 2px 0 0; padding: 0; list-style: none }
li { position: relative; margin: 0 }
li div { display: grid; text-align: center }
.late { --bar: #e0a53a; color: #85590a }
.missed { --bar: var(--red); color: var(--red) }
.none { color: var(--faded) }
.figure-late:not(.none), .figure-missed:not(.none) { font-weight: 700 }
.bars { display: flex; flex-direction: column; justify-content: end; height: 22px; margin-inline: 2px }
.bars span { background: var(--bar) }
.hour { border-top: 1px solid var(--rule) }

/* The Early shift's hours go above the Late shift's. */
@media (max-width: 440px) {
  ol { grid-template-columns: repeat(8, minmax(0, 1fr)) }
}
