.picker[open] { display: grid; gap: 10px }
.jobs, .sizes { display: grid; grid-template-columns: repeat(3, 1fr); gap: 8px }
h3, p, footer { margin: 0 }

.tile {
  display: grid;
  gap: 4px;
  align-content: space-between;
  justify-content: stretch;
  height: auto;
  margin: 0;
  padding: 9px 12px;
  border: 1px solid #ffffff1f;
  border-radius: 8px;
  background: #ffffff0a;
  text-align: left;
  white-space: normal;
}

.tile:hover { background: #ffffff1c }
.tile[aria-current] { border-color: #ffd84d }
.tile small { color: #9cc7ca }

.mine { display: grid; gap: 8px; margin: 0; padding: 0; outline: none }
.mine li { display: grid; grid-template-columns: 1fr auto auto; align-items: center; gap: 4px }
.swap { padding-inline: 7px }
.mine .tile { overflow-wrap: anywhere }

.stars { display: flex; gap: 2px }
.earned, .unearned { width: 1em; height: 1em }
.earned { color: #ffd84d; fill: currentColor }
.unearned { color: #5b7c81 }

.win {
  position: absolute;
  inset: 10px 8px auto;
  display: flex;
  flex-wrap: wrap;
  align-items: center;
  justify-content: center;
  gap: 6px 22px;
  width: fit-content;
  margin: auto;
  padding: 12px 20px;
  border: 1px solid #7dffa880;
  border-radius: 14px;
  background: #0c272ef0;
  box-shadow: 0 8px 30px #0009;
}

.win .stars { font-size: 2rem }
.win p { color: #9cc7ca }

@media (prefers-reduced-motion: no-preference) {
  .win { animation: drop 0.45s cubic-bezier(0.2, 1.4, 0.5, 1) }
}

@keyframes drop {
  from { opacity: 0; translate: 0 -40px }
}

@media (max-width: 640px) {
  .jobs { grid-template-columns: 1fr 1fr }
  .tile { padding: 6px 9px; font-size: 0.85rem }
  .win { gap: 4px 10px; padding: 8px 10px; font-size: 0.75rem }
  .win .stars { font-size: 1.1rem }
}

/* The button takes two lines, to leave room for the shop's name. */
@media (max-width: 420px) {
  .swap { width: 52px; height: 44px; padding: 0 4px; font-size: 0.85rem; white-space: normal }
}

/* Yellow is lost on a light theme, and an earned star is still the solid one. */
@media (forced-colors: active) {
  .earned, .unearned { color: inherit }
}
