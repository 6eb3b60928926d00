.swap { width: 26rem }
h3 { overflow-wrap: anywhere }
.fields { display: grid; grid-template-columns: 1fr 1fr; gap: 8px }

@media (max-width: 420px), (max-height: 480px) {
  .swap { padding: 14px }
  form { gap: 8px }
  p { margin: 0 }
  form > footer { margin: 0; padding-top: 0; border: none }
}

@media (max-width: 420px) {
  .fields { grid-template-columns: 1fr }
}
