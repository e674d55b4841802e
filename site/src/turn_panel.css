h2, p { margin: 0 }
h2 { font-size: 1.3rem }

.hand { display: grid; gap: 0.875rem; text-align: center }
.roll { --die-size: clamp(4.5rem, 100dvh - 37rem, 8rem); justify-self: center; filter: drop-shadow(0 0 1.5rem #f6f1e733) }

.discards { --die-size: 1.6rem; display: grid; gap: 0.4rem }
.discards div { display: flex; align-items: center; gap: 0.4rem }
.discards span { flex: 1; color: var(--player) }
.discards i { width: var(--die-size); height: var(--die-size); border: 1.5px dashed #565c8f; border-radius: 0.35rem }

.news { display: grid; gap: 0.25rem; padding: 0.75rem; border-radius: 0.6rem; background: #5cd3ff14; color: #cdeefc }

.outlook { display: grid; gap: 0.4rem; margin: 0; padding: 0; color: var(--muted-foreground) }
.outlook li { display: flex; justify-content: space-between; gap: 0.5rem; margin: 0 }
.outlook b { color: var(--foreground); white-space: nowrap }
.outlook .good { color: var(--slow) }
.outlook .bad { color: var(--rough) }

@media (prefers-reduced-motion: no-preference) {
  .roll { animation: tumble 0.45s cubic-bezier(0.2, 0.9, 0.3, 1.15) }
}

@keyframes tumble { from { opacity: 0; rotate: -200deg; scale: 0.4; translate: -3rem -0.5rem } }

/* This width is `stacked_layout` in in_sight.stet, which lists its other copies. */
@media (max-width: 860px) {
  .hand { grid-template-columns: auto 1fr; gap: 0.5rem 1rem; text-align: start }
  .roll { --die-size: 5.5rem; grid-row: span 2; align-self: center; margin: 0 }
}
