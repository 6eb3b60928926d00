footer {
  display: flex;
  flex-wrap: wrap;
  align-items: center;
  justify-content: space-between;
  gap: 6px 16px;
  padding: 8px 20px 10px;
}

/* The message keeps its height, so that the shelves don't move under a drag when it changes. */
.message {
  display: grid;
  place-items: center;
  flex: 0 0 100%;
  height: 1.8em;
  max-width: none;
  margin: 0;
  color: #e9f4f2;
  font-size: 1.05rem;
  line-height: 1.25;
  text-align: center;
}

.tone-good { color: #7dffa8 }
.tone-bad { color: #ff9c94 }

.tools { display: flex; gap: 2px }
.hoses { display: flex; gap: 18px }

@media (max-width: 900px) {
  footer { justify-content: center; padding-inline: 8px }
  .message { height: 2.6em; font-size: 0.92rem }
  .tool { padding-inline: 7px }
  .hoses { gap: 8px }
}

@media (max-width: 420px) {
  .message { height: 3.85em }
}

@media (max-height: 480px) and (min-width: 568px) {
  footer { gap: 0 16px; padding-block: 2px }
}

/* Without their icons, the tools fit beside three hoses. */
@media (max-height: 480px) and (max-width: 640px) {
  .tool-icon { display: none }
}
