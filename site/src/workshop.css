.parts { display: flex; align-items: center; gap: 2px; width: 360px; max-width: 100% }
.parts > button { padding-inline: 6px }

/* Every part is as large as the next, so that choosing one doesn't move the shelves. */
.part {
  display: flex;
  align-items: end;
  justify-content: safe center;
  gap: 8px;
  width: 25rem;
  max-width: 100%;
  height: 62px;
  padding: 0;
}

/* A field never shrinks, since that would cut off its value. */
label { flex: 1 0 auto; gap: 2px; color: #9cc7ca; font-size: 0.75rem; white-space: nowrap }
select { padding-inline: 8px 24px; font-size: 1rem }
.hose-fields { display: grid }
.hose-fields > button { height: 24px; min-height: 0; padding-block: 0; font-size: 0.75rem }

@media (max-width: 420px), (max-height: 480px) {
  .parts > button { font-size: 0.85rem }
  .draft-tool { padding-inline: 7px }
  .part { gap: 3px }
  .part > button { width: 28px; min-width: 0 }
  select { padding-inline: 1px 0; background-image: none; appearance: auto }
}
