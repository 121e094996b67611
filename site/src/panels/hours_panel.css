.hours { display: grid; grid-template-columns: minmax(0, 1fr) 340px; gap: 20px 40px }
header { display: flex; align-items: center; gap: 4px; min-height: 32px }
h2 { margin: 0 auto 0 0; font-size: 1.25rem; letter-spacing: 0 }
label { display: flex; align-items: center; gap: 8px; font-size: 0.875rem; font-weight: 400; white-space: nowrap }
.scroller { overflow-x: auto }
ul { margin: 0; padding: 0; list-style: none }

.key { display: flex; flex-wrap: wrap; gap: 2px 16px; margin-top: 6px; font-size: 0.875rem }
.key li { margin: 0 }
.key li::before, .courtesy-hours span::before { content: ""; display: inline-block; width: 12px; height: 12px; margin-inline-end: 6px; border-radius: 2px; background: var(--use); vertical-align: -1px }
.key .dashed::before { width: 20px; height: 0; border-top: 2px dashed var(--ink); border-radius: 0; vertical-align: 4px }

.headline { margin: 6px 0 12px; font-size: 1.1rem; line-height: 1.35 }
.share { display: grid; grid-template-columns: 1fr auto; margin: 0 0 8px }
.share:last-child { padding-top: 8px; border-top: 1px solid var(--rule); color: var(--use); font-size: 1.1rem; font-weight: 700 }
.bar { grid-column: 1 / -1; height: 12px; border-radius: 2px; background: var(--use); transition: width 0.3s }
.courtesy-hours { display: grid; grid-template-columns: 1fr auto; margin: 20px 0 0 }
.courtesy-hours small { grid-column: 1 / -1; color: var(--faded) }
.waiting-hours { margin: 12px 0 0; color: var(--faded); font-size: 0.9rem }

@media (max-width: 1000px) {
  .hours { grid-template-columns: minmax(0, 1fr) }
}
