.die { display: block; flex: none; width: var(--die-size); height: var(--die-size); filter: drop-shadow(0 2px 2px #0007) }
rect { fill: var(--player, #f6f1e7) }
circle { fill: #171a36 }
