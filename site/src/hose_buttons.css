.hose { display: flex; align-items: center }

.hose button {
  display: grid;
  place-items: center;
  width: 38px;
  height: 38px;
  min-height: 0;
  padding: 0;
  border: 2px solid;
  border-radius: 50%;
  color: inherit;
  font-size: 0.85rem;
  font-weight: 700;
}

.hose button[aria-pressed="true"] { border-color: white; background: white; color: #08181d }

.hose small {
  width: 48px;
  margin-inline: -1px;
  border-block: 2px solid;
  color: inherit;
  font-size: 0.7rem;
  line-height: 1.3;
  text-align: center;
}

.hose .filled { background: #7fe6ff; -webkit-text-fill-color: #08181d }

@media (max-width: 900px) {
  .hose button { width: 34px; height: 34px }
  .hose small { width: 32px }
}
