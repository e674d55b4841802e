figure { flex: none; margin: 0; padding-block: 0.5rem; overflow: hidden }
figcaption { display: flex; flex-wrap: wrap; gap: 0 0.75rem; margin: 0; padding-inline: 0.875rem; color: inherit; font-size: 0.75rem }
.title { margin-right: auto }
.title b { color: var(--foreground) }
span, li { color: var(--player, var(--muted-foreground)) }
canvas { display: block; width: 100%; height: clamp(5rem, 14svh, 9rem) }

ol { display: grid; grid-template-columns: var(--section-columns); height: 1.25rem; margin: 0; padding: 0; list-style: none }
ol::before { content: "" }
li { margin: 0; font-size: clamp(0.62rem, 1.6vw, 0.85rem); font-weight: 700; text-align: center }

/* A skip to the finish cuts this short, or it would push the result back out of sight. */
@media (prefers-reduced-motion: no-preference) {
  .opening { animation: open 0.5s ease-out }
}

@keyframes open { from { max-height: 0 } to { max-height: 13rem } }
