@import "stet/look";

@palette { color: #ffb84d; gray: cool }

:root {
  color-scheme: dark;
  --radius: 10px;

  /* The page is always dark, so only the second color of each pair shows. */
  --background: light-dark(#fff, #0d0f22);
  --card: light-dark(#fff, #171a36);
  --popover: light-dark(#fff, #171a36);
  --border: light-dark(#ddd, #30355f);
  --secondary: light-dark(#fff, #272b56);
  --accent: light-dark(#fff, #272b56);
  --muted: light-dark(#fff, #1d2144);
  --muted-foreground: light-dark(#555, #a6acd1);

  /* colors.stet has the same ones, for the canvases. */
  --you: #ffb84d;
  --rival: #5cd3ff;
  --rough: #ff8a80;
  --slow: #7ce8a6;

  /* The eight sections and their margins line up with those in columns.stet. */
  --section-columns: minmax(0, 0.7fr) repeat(8, minmax(0, 1fr)) minmax(0, 0.5fr);
}

.you { --player: var(--you) }
.rival { --player: var(--rival) }

/* A name or a link may have no space to break at. */
.panel, figcaption, dialog, .toast { overflow-wrap: anywhere }

.game {
  display: grid;
  grid-template: "top top" auto "board panel" minmax(0, 1fr) / minmax(0, 1fr) 19rem;
  gap: 0.875rem;
  max-width: 96rem;
  height: clamp(41rem, 100dvh, 64rem);
  margin-inline: auto;
  padding: 0.875rem 1.25rem 1.25rem;
  font-variant-numeric: tabular-nums;
}

.top { grid-area: top; display: flex; flex-wrap: wrap; align-items: center; gap: 0.5rem 0.75rem }
.top h1 { margin: 0 auto 0 0; font-size: 1.4rem; font-weight: 800; letter-spacing: -0.02em }

.board, .panel {
  display: flex;
  flex-direction: column;
  border: 1px solid var(--border);
  border-radius: 1rem;
  background: var(--card);
}

.board { grid-area: board; overflow: hidden; container-type: inline-size }
.panel { grid-area: panel; gap: 1rem; padding: 1.125rem; overflow-y: auto }
.panel footer { display: grid; justify-items: center; gap: 0.25rem; margin-top: auto; padding-top: 0.75rem; border-top: 1px solid var(--border); color: var(--muted-foreground) }
.name { display: flex; align-items: center; gap: 0.5rem; max-width: 100%; white-space: nowrap }
.name input { min-width: 0 }
.answer { display: grid; grid-template-columns: minmax(0, 1fr) auto; align-items: end; gap: 0.5rem; white-space: nowrap }
.answer .name { flex-direction: column; align-items: stretch; gap: 0.125rem }
.seen { margin: -0.4rem 0; color: var(--player); font-weight: 700 }

/* Both of the next two widths are `stacked_layout` in in_sight.stet, which lists its other copies. */

/* The panel scrolls in a short window, but its links stay in sight. */
@media (width > 860px) {
  .panel { gap: 0.875rem; padding-bottom: 0; scroll-padding-bottom: 9rem }
  .panel footer { position: sticky; bottom: 0; padding-block: 0.5rem 0.75rem; background: var(--card) }
}

@media (max-width: 860px) {
  .game {
    grid-template: "top" "board" "panel" / minmax(0, 1fr);
    gap: 0.5rem;
    height: auto;
    padding: 0.5rem 0.25rem;
  }

  .top { padding-inline: 0.5rem }
  .top h1 { font-size: 1.1rem }
  .panel { padding: 0.875rem }

  /* "Send the result" leaves the footer, to share a screen with the verdict and the balls. */
  .panel footer:has(.answer) { display: contents; text-align: center }
  .seen, #verdict, .answer { order: -1; scroll-margin-bottom: 0.25rem }
  .answer { max-width: 24rem; text-align: start }
}

@media (max-width: 480px) {
  .top { column-gap: 0.4rem }
  .top small { display: none }
  .top .segmented { margin-right: auto }
}
