p { margin: 0 0 10px; color: var(--faded) }
.habits { display: flex; flex-wrap: wrap; gap: 3px; color: var(--faded) }
.habits svg { width: 26px; height: 26px; border-radius: 50%; background: #efe3c4 }
.habit-1 { opacity: 0.45 }
.habit-2 { opacity: 0.7 }
