.picker[open] { display: grid; gap: 10px }
.jobs, .sizes { display: grid; grid-template-columns: repeat(3, 1fr); gap: 8px }
h3, footer { margin: 0 }

.tile {
  display: grid;
  gap: 4px;
  align-content: space-between;
  justify-content: stretch;
  height: auto;
  margin: 0;
  padding: 9px 12px;
  border: 1px solid #ffffff1f;
  border-radius: 8px;
  background: #ffffff0a;
  text-align: left;
  white-space: normal;
}

.tile:hover { background: #ffffff1c }
.tile[aria-current] { border-color: var(--mark-color) }
.tile small { color: #9cc7ca }

.mine { display: grid; gap: 8px; margin: 0; padding: 0; outline: none }
.mine li { display: grid; grid-template-columns: 1fr auto auto; align-items: center; gap: 4px }
.swap-button { padding-inline: 7px }
.mine .tile { overflow-wrap: anywhere }

@media (max-width: 640px) {
  .jobs { grid-template-columns: 1fr 1fr }
  .tile { padding: 6px 9px; font-size: 0.85rem }
}

/* The button takes two lines, to leave room for the shop's name. */
@media (max-width: 420px) {
  .swap-button {
    width: 52px;
    height: 44px;
    padding: 0 4px;
    font-size: 0.85rem;
    white-space: normal;
  }
}
