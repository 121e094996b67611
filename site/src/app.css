.page { min-height: 100dvh; --background: var(--card-paper); background: var(--paper); color: var(--ink) }

main {
  display: grid;
  grid-template-columns: min(var(--house-width), 100% - 418px) minmax(0, 1fr);
  gap: 18px;
  padding: 0 var(--margin) 40px;
}

/* The zoom buttons go up in the sky, where they hide nothing. */
.zoom :global(:has(> button)) { inset: 8px 8px auto auto }

@media (max-width: 1000px) {
  main { grid-template-columns: minmax(0, 1fr) }
}
