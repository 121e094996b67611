/* The desk is as tall as the house beside it, and scrolls inside. */
.desk {
  display: flex;
  flex-direction: column;
  contain: size;
  container-type: inline-size;
  min-height: clamp(480px, 100dvh - 124px, 640px);
  margin-top: 12px;
  overflow: hidden;
  border: 1px solid var(--rule);
  border-radius: 10px;
  background: var(--card-paper);
}

.drawers { flex: none; margin: 0; padding-inline: 14px }
.drawer { flex: 1; min-height: 0; margin: 0; padding: 0; overflow-y: auto }

@media (max-width: 1000px) {
  .desk { contain: none; min-height: 0; margin-top: 0 }
  .desk.over { order: -1; margin-top: 12px }
  .drawer { flex: none; max-height: 420px }
}
