.rolls { display: grid; gap: 0.25rem }

ol { --die-size: 1.45rem; display: grid; grid-template-columns: repeat(10, minmax(0, 2rem)); margin: 0; padding: 0; line-height: 1.25; text-align: center; list-style: none }
li { display: grid; align-content: start; justify-items: center; gap: 0.1rem; margin: 0 }
li:has(.undealt) { --player: #565c8f }
.undealt { font-size: 0.62rem; line-height: 1.1; height: 2.1rem; writing-mode: vertical-rl }

.legend { display: flex; flex-wrap: wrap; gap: 0 0.75rem; color: var(--muted-foreground) }
.you, .rival { color: var(--player) }
