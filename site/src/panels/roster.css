.housekeeper { min-height: calc(2.6em + 16px); margin: 0; padding: 8px 14px; color: #8a3d22; font-size: 0.875rem; font-style: italic; line-height: 1.3 }
.role { display: grid; grid-template-columns: 28px 1fr auto; align-items: center; gap: 0 10px; padding: 8px 14px; border-top: 1px solid #ece2ca }
.role > svg { grid-row: span 2; align-self: start; width: 28px; height: 50px }
h3 { margin: 0; font-size: 1.02rem; letter-spacing: 0 }
h3 small { color: var(--faded); font-weight: 400 }
.role p, ul { grid-column: 2 / -1; margin: 0; padding: 0 }
.role p { color: var(--faded); font-size: 0.8rem; line-height: 1.25 }
li { display: flex; align-items: center; gap: 8px; margin: 2px 0 0 }
.name { flex: 1 }
.busy { color: var(--faded); font-size: 0.875rem; font-variant-numeric: tabular-nums }
select { width: 10.5em; height: 26px; min-height: 0; padding-block: 0; font-size: 0.875rem }
.short-week { display: flex; gap: 10px; padding: 10px 14px; border-top: 1px solid #ece2ca; font-size: 0.9rem; font-weight: 400; line-height: 1.3 }
