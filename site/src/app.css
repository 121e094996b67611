.page { min-height: 100dvh; background: var(--paper); color: var(--ink) }

main {
  display: grid;
  grid-template-columns: minmax(0, 1fr) 400px;
  gap: 18px;
  padding: 0 var(--margin) 40px;
}

/* The desk is as tall as the house beside it, and scrolls inside. */
.desk {
  display: flex;
  flex-direction: column;
  contain: size;
  min-height: 640px;
  margin-top: 12px;
  overflow: hidden;
  border: 1px solid var(--rule);
  border-radius: 10px;
  background: var(--card-paper);
}

@media (max-width: 1000px) {
  main { grid-template-columns: minmax(0, 1fr) }
  .desk { contain: none; min-height: 0; margin-top: 0 }
}
