/* The desk is as tall as the house beside it, and scrolls inside. It's only taller if the post and
   the outlook would leave no room for the drawer. */
.desk {
  display: flex;
  flex-direction: column;
  container-type: inline-size;
  min-height: clamp(480px, 100dvh - 124px, 640px);
  margin-top: 12px;
  overflow: hidden;
  border: 1px solid var(--rule);
  border-radius: 10px;
  background: var(--card-paper);
}

.drawers { flex: none; margin: 0; padding-inline: 14px }
.drawer { flex: 1; min-height: 7rem; margin: 0; padding: 0; overflow-y: auto }
.drawer, .desk.over { contain: size }

@media (max-width: 1000px) {
  .drawer, .desk.over { contain: none }
  .desk { min-height: 0; margin-top: 0 }
  .desk.over { order: -1; margin-top: 12px }
  .drawer { flex: none; max-height: 420px }
}
