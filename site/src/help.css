h2, p, dl, dd { margin: 0 }
h2 { outline: none }
dl { display: block }
dt { color: var(--player); font-weight: 700 }
dd + dt { margin-top: 0.6rem }
.rough { color: var(--rough) }
.slow { color: var(--slow) }

/* The text scrolls behind the button. */
.help { padding-bottom: 0 }
footer { position: sticky; bottom: 0; display: grid; grid-template-columns: 1fr; margin: 0; padding-block: 0.75rem 1rem; border-top: 1px solid var(--border); background: var(--popover) }
