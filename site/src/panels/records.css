.records { grid-column: 1 / -1; padding: 4px 16px 16px; border: 1px solid var(--rule); border-radius: 10px; background: var(--card-paper) }
.record { padding-top: 12px; min-height: 420px }
