header { display: grid; grid-template-columns: 1fr auto; gap: 0 8px; align-items: center; outline: none }
h2 { font-size: 1.1rem; font-weight: 800 }
h3 { font-size: 0.9rem; color: var(--tone) }
.stars { font-size: 1.5rem; color: #e89b00; text-align: right }

ol { display: grid; gap: 10px; margin: 0; padding: 0; list-style: none }

.tone-good { --tone: #12733a }
.tone-fair { --tone: #8a5a00 }
.tone-poor { --tone: #b81f3d }

.note {
  display: grid;
  gap: 6px;
  margin: 0;
  padding: 10px 12px;
  border-radius: 12px;
  background: color-mix(in srgb, var(--tone) 9%, white);
  font-size: 0.82rem;
}

.here { box-shadow: inset 0 0 0 2px var(--tone) }
.heading { display: flex; align-items: center; justify-content: space-between; gap: 6px }

/* Tabbing to the button brings the rest of its note into view too. */
.heading button { scroll-margin-bottom: 13rem; background: white; white-space: nowrap }

.figures { grid-template-columns: auto auto auto; font-size: 0.75rem }
.figures :global(div) { padding: 4px 8px; border-radius: 8px; background: white }
.figures b { display: block }
