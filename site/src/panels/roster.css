.housekeeper { min-height: calc(2.6em + 16px); margin: 0; padding: 8px 14px; color: #8a3d22; font-size: 0.875rem; font-style: italic; line-height: 1.3 }
.role { display: grid; grid-template-columns: 28px 1fr auto; align-items: center; gap: 0 10px; padding: 8px 14px; border-top: 1px solid #ece2ca }
.role > svg { grid-row: span 2; align-self: start; width: 28px; height: 50px }
h3 { margin: 0; font-size: 1.02rem; letter-spacing: 0 }
h3 small { color: var(--faded); font-weight: 400 }
.role p { grid-column: 2 / -1; margin: 0 }
ul { grid-column: 1 / -1; margin: 0; padding: 0 }
.role p { color: var(--faded); font-size: 0.8rem; line-height: 1.25 }
li { display: grid; grid-template-columns: minmax(0, 4fr) minmax(0, 3fr) auto; align-items: center; gap: 0 6px; margin: 4px 0 0 }
.about { display: flex; flex-wrap: wrap; grid-column: 1 / -1; align-items: baseline; gap: 0 10px; line-height: 1.3 }
.name { font-weight: 700 }
.under-notice { padding: 0 5px; border-radius: 3px; background: var(--red); color: #fff; font-size: 0.8rem }
.burden { margin-inline-start: auto; font-size: 0.875rem; font-variant-numeric: tabular-nums }
.hard { color: var(--red); font-weight: 700 }
.busy, .pay { color: var(--faded); font-size: 0.875rem; font-variant-numeric: tabular-nums }
select { width: 100%; height: 26px; min-height: 0; padding-block: 0; font-size: 0.875rem }
.short-week { display: flex; gap: 10px; padding: 10px 14px; border-top: 1px solid #ece2ca; font-size: 0.9rem; font-weight: 400; line-height: 1.3 }

@container (max-width: 380px) {
  .role { padding-inline: 8px }
  li { grid-template-columns: minmax(0, 5fr) minmax(0, 4fr) auto; column-gap: 4px }
  select { padding-inline-start: 5px; font-size: 0.8rem }
}

@container (min-width: 600px) {
  .housekeeper { min-height: 0; padding-bottom: 4px }
  li { grid-template-columns: minmax(0, 1fr) 12.4em 9.4em auto; font-size: 0.875rem }
  .about { grid-column: auto; column-gap: 8px }
}
