svg { display: block; width: 100%; min-width: 620px }
text { fill: var(--faded); font-size: 12px }
.grid { stroke: var(--rule) }
.band { fill: var(--use) }
.planned .band { opacity: 0.7 }
.backdrop { fill: transparent }
.chosen .backdrop { fill: #2b241d1c }
.by-hand { fill: none; stroke: var(--ink); stroke-width: 2; stroke-dasharray: 5 3; pointer-events: none }
.marker { stroke: #b7a57d }
.purchase { fill: var(--ink); stroke: var(--card-paper); stroke-width: 3; paint-order: stroke; font-style: italic }
