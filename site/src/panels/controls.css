.controls { display: flex; flex-wrap: wrap; align-items: center; gap: 6px 12px; padding: 8px 0 }
.time { width: 10.2em; margin: 0; font-weight: 700; font-variant-numeric: tabular-nums }
.scrubber { flex: 1 1 80px; container-type: inline-size }
.extras { display: flex }
.days { display: grid; grid-template-columns: repeat(7, 1fr); color: var(--faded); font-size: min(0.75rem, 6.4cqi); line-height: 1.1; text-align: center }
.days span + span { border-left: 1px solid var(--rule) }

@media (max-width: 720px) {
  .extras { margin-inline-start: auto }
  .scrubber, .segmented { order: 1 }
  .scrubber { flex-basis: 150px }
  .days { font-size: 0.62rem }
}
