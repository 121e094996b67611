h2 { margin: 0; font-size: 1.25rem; letter-spacing: 0 }
.sheets { display: grid; grid-template-columns: auto minmax(0, 1fr) auto; align-items: center; gap: 4px 14px; margin-bottom: 14px }
.sheets p { margin: 0 }
.hour-marks { display: grid; grid-column: 2; grid-template-columns: repeat(4, 1fr); color: var(--faded); font-size: 0.8rem }
.hour-marks span { padding-inline-start: 4px; border-left: 1px solid #b7a57d }
.who { grid-column: 1 }
.strip { width: 100%; height: 24px; border-radius: 3px; background: var(--time-off) }
.duty { fill: #e6dcc3; shape-rendering: crispEdges }
.time-off::before { content: ""; display: inline-block; width: 20px; height: 12px; margin-inline-end: 6px; border-radius: 2px; background: var(--time-off); vertical-align: -1px }
.errand { fill: var(--use); stroke: var(--card-paper); vector-effect: non-scaling-stroke }
.now { stroke: var(--red); stroke-width: 2; vector-effect: non-scaling-stroke }
.day-total { color: var(--faded); font-size: 0.875rem; font-variant-numeric: tabular-nums }
.errand-list { margin-top: 14px }
.errand-list > div { display: grid; grid-template-columns: repeat(auto-fill, minmax(min(24rem, 100%), 1fr)); gap: 10px 20px }
h3 { margin: 0; font-size: 1.02rem; letter-spacing: 0 }
ol { margin: 0; padding: 0; list-style: none; font-size: 0.875rem }
li { margin: 0 }

@media (max-width: 720px) {
  .sheets { grid-template-columns: auto minmax(0, 1fr); row-gap: 0 }
  .who small { display: none }
  .day-total { grid-column: 2 }
}
