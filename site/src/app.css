.page { min-height: 100dvh; background: #fff3dc; color: var(--ink) }
main { display: grid; grid-template-columns: minmax(0, 1fr) 330px; gap: 12px; max-width: 1560px; margin: auto; padding: 12px 16px }
header { grid-column: 1 / -1; display: flex; align-items: center; gap: 4px 20px }
h1 { font-size: 1.35rem; font-weight: 800; white-space: nowrap }

.dashboard { overflow: hidden; border-radius: 18px; background: var(--ink); box-shadow: 0 6px 24px #2b235033 }

/* The dashboard alone sets the height, and the panel scrolls beside it. */
aside {
  display: flex;
  flex-direction: column;
  gap: 12px;
  contain: size;
  overflow-y: auto;
  padding: 18px;
  border-radius: 18px;
  background: white;
  box-shadow: 0 6px 24px #2b23501a;
}
