canvas { display: block; flex: 1 1 0; width: 100%; min-height: 0 }
.aiming { cursor: pointer }

.prompt { z-index: 1; height: 0; margin: 0; text-align: center; pointer-events: none }
.prompt span { display: inline-block; margin-top: 1rem; padding: 0.4rem 1rem; border-radius: 2rem; background: var(--you); color: var(--background); font-size: 1rem; font-weight: 700; box-shadow: 0 4px 1.5rem #0008 }

/* This width is `stacked_layout` in in_sight.stet, which lists its other copies. */
@media (max-width: 860px) {
  canvas { flex: none; height: clamp(14rem, 35svh, 26rem) }
}
