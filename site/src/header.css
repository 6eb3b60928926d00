header { display: flex; align-items: center; gap: 8px; padding: 8px 20px }
hgroup { flex: 1; min-width: 1px; gap: 0 }
nav { display: flex; gap: 2px }
nav [aria-pressed]:not(:hover) { background: none; color: inherit }
h2 { margin: 0; color: #fff3d1; font-size: 1.4rem; line-height: 1.2; overflow-wrap: anywhere }

/* A built shop's long name shrinks with the window, so that it doesn't push the shelves out. */
h2.long-name {
  display: -webkit-box;
  -webkit-box-orient: vertical;
  -webkit-line-clamp: 3;
  overflow: hidden;
  font-size: clamp(0.75rem, min(1.8vw, 4vh), 1.4rem);
  line-height: 1.1;
}

h1 {
  margin: 0;
  color: #7fc9cf;
  font: 600 0.7rem/1.4 var(--font-sans);
  letter-spacing: 0.12em;
  text-transform: uppercase;
}

.score { display: flex; gap: 18px; margin: 0 14px 0 0; text-align: center }
.score dt { color: #7fc9cf; font-size: 0.7rem; letter-spacing: 0.08em; text-transform: uppercase }
.score dd { margin: 0; color: #fff3d1; font-size: 1.4rem; font-weight: 700; line-height: 1.15 }

@media (max-width: 640px) {
  header { flex-wrap: wrap; gap: 0; padding: 6px 12px 2px }
  h2, .score dd { font-size: 1.1rem }
  nav { flex-basis: 100%; justify-content: space-between }
  .score { margin: 0 }
}

@media (max-width: 640px), (max-height: 480px) {
  nav button { padding-inline: 5px }
}

/* On a phone that's on its side, the header has just one short row. */
@media (max-height: 480px) and (min-width: 568px) {
  header { flex-wrap: nowrap; gap: 8px; padding: 2px 12px }
  h2, .score dd { font-size: 1rem }
  nav { flex-basis: auto }
  h1 { display: none }
}
