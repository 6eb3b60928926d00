.stage {
  position: relative;
  min-height: 200px;
  overflow: hidden;
  user-select: none;
  -webkit-user-select: none;
}

canvas { position: absolute; inset: 0; width: 100%; height: 100%; touch-action: none }
.can-grab { cursor: grab }
.holding { cursor: grabbing }
ul { margin: 0; padding: 0; list-style: none }

.tank {
  position: absolute;
  translate: -50% 0;
  display: grid;
  grid-template-columns: auto auto;
  align-items: center;
  justify-content: space-between;
  min-width: 64px;
  padding: 3px 8px;
  border-radius: 5px;
  background: #f7edd3;
  color: #33261a;
  box-shadow: 0 2px 5px #0007;
  font-size: 16px;
  line-height: 1.2;
  white-space: nowrap;
  pointer-events: none;
  transition: background 0.3s;
}

.tank b { font-size: 0.8em }
.tank small { color: #1672ab; font-size: 0.65em; letter-spacing: 1px }
.cups { grid-column: 1 / -1; text-align: center; font-weight: 700 }
.cups em { color: #8f5c00; font-style: normal }
.met { background: #b5f5c9 }
.met em { color: #0d6b33 }
.chosen { background: var(--mark-color) }

@media (max-width: 640px) {
  .tank { min-width: 46px; padding: 3px 4px; font-size: 12px }
  .tank:not(:has(em)) { min-width: 38px }
}
