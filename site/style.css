@import "stet/look";

/* The page's color is the marks' yellow. The canvas has it in src/scene/aquarium.stet. */
@palette { color: #ffd84d; gray: cool }

:root { --mark-color: var(--primary); --radius: 10px }

body { margin: 0; background: #08181d }

main {
  display: grid;
  grid-template: auto 1fr auto / minmax(0, 1fr);
  min-height: 100dvh;
  background: #08181d;
}

dialog { width: 38rem; border: 1px solid #ffffff26; background: #0e2930 }
h3 { color: #fff3d1 }

/* A touch screen gets larger controls, for which the smallest windows have no room. */
@media (pointer: coarse) and ((max-width: 380px) or (max-height: 560px)) {
  main :is(nav, .tools) > button { font-size: 0.875rem }
  main :is(nav, .tools) > button, main select { height: 34px; min-height: 0 }
}

@media (forced-colors: active) {
  /* Whatever is chosen takes the theme's pair of colors, and no other rule may replace either. */
  [aria-pressed="true"], [aria-current] {
    forced-color-adjust: none;
    border-color: Highlight !important;
    outline-color: Highlight;
    background: Highlight !important;
    color: HighlightText !important;
  }

  /* Fading would make these too faint. Unless the color is named, Chromium doesn't repaint them. */
  button:disabled { opacity: 1; color: GrayText !important }
}
