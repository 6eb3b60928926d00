.stars { display: flex; gap: 2px }
.earned, .unearned { width: 1em; height: 1em }
.earned { color: var(--mark-color); fill: currentColor }
.unearned { color: #5b7c81 }

/* Yellow is lost on a light theme, and an earned star is still the solid one. */
@media (forced-colors: active) {
  .earned, .unearned { color: inherit }
}
