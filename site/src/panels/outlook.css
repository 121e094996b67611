.outlook { display: grid; gap: 8px; padding: 10px 14px; border-top: 1px solid var(--rule); background: #f6edd6 }
.line { display: flex; align-items: baseline; gap: 12px; margin: 0; font-size: 0.9rem }
.line strong { margin-inline-end: auto; font-size: 1.05rem }

/* The margins match the slider's thumb, so that each dot stands over its own fee. */
.purses { position: relative; height: 26px; margin: -2px 42px -6px }
.purses small { position: absolute; left: 26%; bottom: 2px; white-space: nowrap; color: var(--faded); font-size: 0.78rem }
.purse { position: absolute; width: 7px; height: 7px; border: 1px solid #f6edd6; border-radius: 50%; background: var(--green); translate: -50% 0; transition: left 0.3s }
.purse.away { border-color: var(--red); background: #fff }
.slider { display: grid; grid-template-columns: 28px 1fr 28px; align-items: center; gap: 6px }
.slider button { width: 28px; min-width: 0; height: 28px; min-height: 0; border: 1px solid var(--rule); background: var(--card-paper) }

.meter { display: flex; height: 8px; overflow: hidden; border-radius: 4px; background: var(--rule) }
.prompt { background: #4c8068 }
.late { background: #e0a53a }
.missed { background: var(--red) }
.late-count { color: #85590a }
.missed-count, .loss { color: var(--red) }

.agency, .brochure, .hours-link { margin: -4px 0 0; font-size: 0.875rem; line-height: 1.2 }

.sums { display: flex; justify-content: space-between; margin: 0 }
dt { color: var(--faded); font-size: 0.8rem; line-height: 1.2 }
dd { margin: 0; font-size: 1.05rem; font-variant-numeric: lining-nums tabular-nums }
.profit { font-weight: 700; text-align: end }

/* It's there even when it's empty, so that a screen reader hears when it changes. */
.staff-warning:not(:has(p)) { position: absolute }
.staff-warning p { display: flex; gap: 6px; margin: 0; color: var(--red); font-size: 0.875rem; font-weight: 700; line-height: 1.2 }

@container (min-width: 600px) {
  .outlook { grid-template-columns: minmax(0, 11fr) minmax(0, 10fr); gap: 6px 24px; padding-block: 8px }
  .staff-warning { grid-column: 1 / -1 }
  .pricing { grid-row: span 2 }
  .line { flex-wrap: wrap; gap: 0 8px }
  .agency, .brochure, .hours-link { margin-top: -2px }
  .agency, .brochure { grid-column: 2; order: 1 }
  .hours-link { font-size: 0.8rem }
}
