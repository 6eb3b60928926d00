.win {
  position: absolute;
  inset: 10px 8px auto;
  display: flex;
  flex-wrap: wrap;
  align-items: center;
  justify-content: center;
  gap: 6px 22px;
  width: fit-content;
  margin: auto;
  padding: 12px 20px;
  border: 1px solid #7dffa880;
  border-radius: 14px;
  background: #0c272ef0;
  box-shadow: 0 8px 30px #0009;
}

.win :global(.stars) { font-size: 2rem }
h3, p { margin: 0 }
p { color: #9cc7ca }

@media (prefers-reduced-motion: no-preference) {
  .win { animation: drop 0.45s cubic-bezier(0.2, 1.4, 0.5, 1) }
}

@keyframes drop {
  from { opacity: 0; translate: 0 -40px }
}

@media (max-width: 640px) {
  .win { gap: 4px 10px; padding: 8px 10px; font-size: 0.75rem }
  .win :global(.stars) { font-size: 1.1rem }
}
