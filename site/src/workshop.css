.parts { display: flex; align-items: center; gap: 2px; width: 360px; max-width: 100% }
.parts > button { padding-inline: 6px }
.parts :global([role="tablist"]) { flex: 1; gap: 0 }
.parts :global([role="tab"]) { flex: auto; justify-content: center; min-width: 24px; padding-inline: 0 }

/* Every part is as large as the next, so that choosing one doesn't move the shelves. */
.part {
  display: flex;
  align-items: end;
  justify-content: safe center;
  gap: 8px;
  width: 25rem;
  max-width: 100%;
  height: 62px;
  padding: 0;
}

/* A field never shrinks, since that would cut off its value. */
label { flex: 1 0 auto; gap: 2px; color: #9cc7ca; font-size: 0.75rem; white-space: nowrap }
select { padding-inline: 8px 24px; font-size: 1rem }
.hose-fields { display: grid }
.hose-fields > button { height: 24px; min-height: 0; padding-block: 0; font-size: 0.75rem }

@media (max-width: 420px), (max-height: 480px) {
  .parts > button { font-size: 0.85rem }
  .draft-tool { padding-inline: 7px }
  .part { gap: 3px }
  .part > button { width: 28px; min-width: 0 }
  select { padding-inline: 1px 0; background-image: none; appearance: auto }
}

/* A touch screen gets larger controls, for which the smallest windows have no room. */
@media (pointer: coarse) and ((max-width: 380px) or (max-height: 560px)) {
  .parts > button, .parts :global([role="tab"]) { height: 34px; min-height: 0; font-size: 0.875rem }
}

/* The rest makes room in the page around the Workshop, which has more controls than a game. */
:global(.building > footer) { justify-content: center }

@media (max-width: 900px), (max-height: 480px) {
  :global(.building > footer) { align-content: space-evenly; gap: 4px; padding: 2px 4px }
  :global(.building .message) { height: 2.6em; font-size: 0.92rem }
  :global(.building .tool) { padding-inline: 7px }
  :global(.building .tool-icon) { display: none }
  :global(.building .hose button) { width: 34px; height: 34px }
  :global(.building .hose small) { width: 28px }
}

/* On a phone that's on its side, the controls go beside the shelves. */
@media (max-height: 480px) and (min-width: 568px) {
  :global(main.building) { grid-template: auto 1fr / minmax(0, 1fr) 312px }
  :global(main.building > header) { grid-column: 1 / -1 }
}
