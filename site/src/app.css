.page { min-height: 100dvh; background: #fff3dc; color: var(--ink) }
main { display: grid; grid-template-columns: minmax(0, 1fr); gap: 12px; max-width: 1560px; margin: auto; padding: 12px 16px }
h1 { font-size: 1.35rem; font-weight: 800; white-space: nowrap }

.dashboard { overflow: hidden; border-radius: 18px; background: var(--ink); box-shadow: 0 6px 24px #2b235033 }
