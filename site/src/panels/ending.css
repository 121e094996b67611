.ending { display: grid; flex: 1; align-content: safe center; gap: 10px; padding: 14px 26px; overflow-y: auto }
.ending > p { margin: 0; text-align: center }
.dates { color: var(--faded); letter-spacing: 0.12em }
h2 { margin: 0; color: var(--green); font-size: 2rem; font-style: italic; letter-spacing: 0; line-height: 1.1; text-align: center }
dl { margin: 0; padding: 10px 0; border-block: 3px double var(--rule) }
dl div { display: flex; align-items: baseline; justify-content: space-between; gap: 12px }
dl:not(.courtesy-total) div:last-child :is(dt, dd) { color: #8a3d22; font-weight: 700 }
.courtesy-total { padding: 0; border: 0 }
dt { color: inherit; font-size: 1rem }
dd { margin: 0; font-size: 1.2rem; font-variant-numeric: lining-nums tabular-nums }
