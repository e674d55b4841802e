.sections { display: grid; grid-template-columns: var(--section-columns); align-items: center; padding-bottom: 0.4rem }
.signs { align-items: end; padding-block: 0.5rem 0.6rem }
.owner { overflow: hidden; color: var(--player); font-size: 0.72rem; font-weight: 700; text-align: center; text-overflow: ellipsis; white-space: nowrap }

.sign { display: grid; color: var(--muted-foreground); font-size: 0.85rem; line-height: 1.25; text-align: center }
.sign small { color: inherit; font-size: 0.68rem }
.sign.rough { color: var(--rough) }
.sign.slow { color: var(--slow) }

.slot { position: relative; display: grid; place-items: center; width: auto; margin-inline: 4px; padding: 0; border-radius: 0.6rem; background: #0d0f2288 }
.you .slot { --die-size: 2.25rem; height: 3.25rem }
.rival .slot { --die-size: 1.6rem; height: 2.25rem }
button.slot:disabled { opacity: 1 }
button.slot:enabled { border: 1.5px dashed #ffb84d88; cursor: pointer }
button.slot:enabled:is(:hover, :focus-visible) { border: 1.5px solid var(--you); background: #ffb84d22 }

.speed { position: absolute; top: -0.45rem; padding-inline: 0.3rem; border-radius: 1rem; background: var(--rough); color: var(--background); font-size: 0.62rem; font-weight: 700; line-height: 1.35; white-space: nowrap }
.speed.good { background: var(--slow) }

.cost { color: #5cd3ffb0; font-size: clamp(0.6rem, 1.4vw, 0.72rem) }

.offered { opacity: 0.16; transition: opacity 0.12s }
.slot:is(:hover, :focus-visible) .offered { opacity: 0.7 }

@media (prefers-reduced-motion: no-preference) {
  .placed { animation: land 0.25s ease-out }
}

@keyframes land { from { opacity: 0; scale: 1.7 } }

@container (max-width: 760px) {
  .owner { justify-self: center; width: 0.7rem; height: 0.7rem; border-radius: 50%; background: var(--player); font-size: 0 }
}

@container (max-width: 680px) {
  .roomy { display: none }
  .signs { padding-top: 0.3rem }
  .sign { font-size: 0.68rem; line-height: 1.1 }
  .sign b { display: flex; flex-direction: column-reverse }
  .sign small { font-size: 0.62rem }
  .slot { margin-inline: 1px }
  .you .slot { --die-size: 1.8rem }
}
