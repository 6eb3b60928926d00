@import "stet/look";

@palette { color: #ffd84d; gray: cool }

:root { --radius: 10px }

body { margin: 0; background: #08181d }

main {
  display: grid;
  grid-template: auto 1fr auto / minmax(0, 1fr);
  min-height: 100dvh;
  background: #08181d;
}

main > header { display: flex; align-items: center; gap: 8px; padding: 8px 20px }
main > header hgroup { flex: 1; min-width: 1px; gap: 0 }
main > header nav { display: flex; gap: 2px }
main > header nav [aria-pressed]:not(:hover) { background: none; color: inherit }
main > header h2 { margin: 0; color: #fff3d1; font-size: 1.4rem; line-height: 1.2 }
h2 { overflow-wrap: anywhere }

/* A built shop's long name shrinks with the window, so that it doesn't push the shelves out. */
main > header h2.long-name {
  display: -webkit-box;
  -webkit-box-orient: vertical;
  -webkit-line-clamp: 3;
  overflow: hidden;
  font-size: clamp(0.75rem, min(1.8vw, 4vh), 1.4rem);
  line-height: 1.1;
}

h1 {
  margin: 0;
  color: #7fc9cf;
  font: 600 0.7rem/1.4 var(--font-sans);
  letter-spacing: 0.12em;
  text-transform: uppercase;
}

.score { display: flex; gap: 18px; margin: 0 14px 0 0; text-align: center }
.score dt { color: #7fc9cf; font-size: 0.7rem; letter-spacing: 0.08em; text-transform: uppercase }
.score dd { margin: 0; color: #fff3d1; font-size: 1.4rem; font-weight: 700; line-height: 1.15 }

dialog { width: 38rem; border: 1px solid #ffffff26; background: #0e2930 }
h3 { color: #fff3d1 }

@media (max-width: 640px) {
  main > header { flex-wrap: wrap; gap: 0; padding: 6px 12px 2px }
  main > header h2, .score dd { font-size: 1.1rem }
  main > header nav { flex-basis: 100%; justify-content: space-between }
  .score { margin: 0 }
}

@media (max-width: 640px), (max-height: 480px) {
  main > header nav button { padding-inline: 5px }
}

/* A touch screen gets larger controls, for which the smallest windows have no room. */
@media (pointer: coarse) and ((max-width: 380px) or (max-height: 560px)) {
  main :is(nav, .tools) > button { font-size: 0.875rem }
  main :is(nav, .tools) > button, main select { height: 34px; min-height: 0 }
}

/* On a phone that's on its side, the header has just one short row. */
@media (max-height: 480px) and (min-width: 568px) {
  main > header { flex-wrap: nowrap; gap: 8px; padding: 2px 12px }
  main > header h2, .score dd { font-size: 1rem }
  main > header nav { flex-basis: auto }
  h1 { display: none }
}

@media (forced-colors: active) {
  /* Whatever is chosen takes the theme's pair of colors, and no other rule may replace either. */
  [aria-pressed="true"], [aria-current] {
    forced-color-adjust: none;
    border-color: Highlight !important;
    outline-color: Highlight;
    background: Highlight !important;
    color: HighlightText !important;
  }

  /* Fading would make these too faint. Unless the color is named, Chromium doesn't repaint them. */
  button:disabled { opacity: 1; color: GrayText !important }
}
