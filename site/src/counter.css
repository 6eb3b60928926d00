footer {
  display: flex;
  flex-wrap: wrap;
  align-items: center;
  justify-content: space-between;
  gap: 6px 16px;
  padding: 8px 20px 10px;
}

/* The message keeps its height, so that the shelves don't move under a drag when it changes. */
.message {
  display: grid;
  place-items: center;
  flex: 0 0 100%;
  height: 1.8em;
  max-width: none;
  margin: 0;
  color: #e9f4f2;
  font-size: 1.05rem;
  line-height: 1.25;
  text-align: center;
}

.tone-good { color: #7dffa8 }
.tone-bad { color: #ff9c94 }

.tools { display: flex; gap: 2px }
.hoses { display: flex; gap: 18px }

/* Each hose is shown as a short length of itself, with a button at each end. */
.hose { display: flex; align-items: center }

.hose button {
  display: grid;
  place-items: center;
  width: 38px;
  height: 38px;
  min-height: 0;
  padding: 0;
  border: 2px solid;
  border-radius: 50%;
  color: inherit;
  font-size: 0.85rem;
  font-weight: 700;
}

.hose button[aria-pressed="true"] { border-color: white; background: white; color: #08181d }

.hose small {
  width: 48px;
  margin-inline: -1px;
  border-block: 2px solid;
  color: inherit;
  font-size: 0.7rem;
  line-height: 1.3;
  text-align: center;
}

.hose .filled { background: #7fe6ff; -webkit-text-fill-color: #08181d }

@media (max-width: 900px) {
  footer { justify-content: center; padding-inline: 8px }
  .message { height: 2.6em; font-size: 0.92rem }
  .tools button { padding-inline: 7px }
  .hoses { gap: 8px }
  .hose button { width: 34px; height: 34px }
  .hose small { width: 32px }
}

@media (max-width: 420px) {
  .message { height: 3.85em }
}

@media (max-height: 480px) and (min-width: 568px) {
  footer { gap: 0 16px; padding-block: 2px }
}

/* Without their icons, the tools fit beside three hoses. */
@media (max-height: 480px) and (max-width: 640px) {
  .tool-icon { display: none }
}

/* The Workshop has more controls, so it packs them closer. */
footer.building { justify-content: center }

@media (max-width: 900px), (max-height: 480px) {
  footer.building { align-content: space-evenly; gap: 4px; padding: 2px 4px }
  .building .message { height: 2.6em; font-size: 0.92rem }
  .building .tools button { padding-inline: 7px }
  .building .tool-icon { display: none }
  .building .hose button { width: 34px; height: 34px }
  .building .hose small { width: 28px }
}
