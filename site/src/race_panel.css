h2, p { margin: 0 }
h2 { color: var(--player, inherit); font-size: 1.25rem }

.clocks { display: grid; gap: 0.5rem }
.clock { display: grid; grid-template-columns: 1fr auto; align-items: baseline; padding: 0.25rem 0.75rem; border-radius: 0.6rem; background: color-mix(in srgb, var(--player) 10%, transparent) }
.clock b { color: var(--player) }
.clock strong { margin-left: 0.5rem; font-size: 1.4rem; white-space: nowrap }
.clock small { grid-column: span 2 }

.hindsight { display: grid; gap: 0.5rem }
.best { --die-size: 1.75rem; display: flex; gap: 0.25rem }

.afterward { display: flex; flex-wrap: wrap; gap: 0.5rem }
.afterward > button { flex: auto; padding-inline: 0.25rem }
.replay { display: flex; width: 100%; align-items: center; gap: 0.75rem }
.replay input { flex: 1; min-width: 0 }

@media (prefers-reduced-motion: no-preference) {
  .verdict { animation: announce 0.4s cubic-bezier(0.2, 0.9, 0.3, 1.3) }
}

@keyframes announce { from { opacity: 0; scale: 0.7 } }
