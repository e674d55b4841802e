h2, p, dl, dd { margin: 0 }
h2 { outline: none }
dl { display: block }
dt { color: var(--player); font-weight: 700 }
dd + dt { margin-top: 0.6rem }
.rough { color: var(--rough) }
.slow { color: var(--slow) }
