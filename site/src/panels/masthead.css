/* sight.stet measures this bar, and names the two guesses that depend on its height. */
.masthead {
  position: sticky;
  top: 0;
  z-index: 5;
  display: flex;
  flex-wrap: wrap;
  align-items: center;
  gap: 6px 28px;
  padding: 6px var(--margin);
  border-bottom: 3px double var(--brass);
  background: var(--green);
  color: #f7efd9;
}

h1 { display: flex; align-items: center; gap: 10px; margin: 0 auto 0 0; color: inherit; font-size: 1.7rem; font-style: italic; letter-spacing: 0 }
h1 :global(svg) { color: var(--brass) }
dl { display: flex; gap: 28px; margin: 0 }
dt { color: #c4d2c3; font-size: 0.75rem; line-height: 1.2 }
dd { margin: 0; font-size: 1.35rem; font-weight: 700; line-height: 1.15; font-variant-numeric: lining-nums tabular-nums }
.reputation { color: var(--brass); font-size: 1.2rem }
.close-year { border-color: var(--brass); background: var(--brass); color: #22180c; font-size: 1.05rem; font-weight: 700 }
.close-year:hover { background: #ecca73 }
.lost-save { flex-basis: 100%; margin: 0; padding: 6px 12px }

@media (max-width: 720px) {
  .masthead { top: -40px; gap: 4px 10px }
  h1 { flex-basis: 60%; height: 34px; font-size: 1.25rem }
  dl { gap: 12px; margin-inline-end: auto }
  dd, .reputation { font-size: 0.95rem }
  .close-year { padding-inline: 8px; font-size: 0.9rem }
}

/* In a window this short, the bar would leave no room for a control. */
@media (max-height: 250px) {
  .masthead { position: static }
}
