.timeline {
  display: grid;
  grid-template-columns: var(--track-start) 1fr var(--track-end);
  align-items: center;
  padding-top: 4px;
}

.position { text-align: center; color: #cfc8ee; font-variant-numeric: tabular-nums }
.position b { color: white; font-size: 1.15rem }

/* The slider overhangs by half its thumb, so that the thumb is under the locator. */
input { width: calc(100% + 16px); max-width: none; margin-inline: -8px; accent-color: #ffd84d }

.buttons { display: flex; flex-wrap: wrap; gap: 6px; padding: 4px 3% 12px }
button, select { height: 40px; border: 0; background-color: #463c7a; color: white }
button:hover, select:hover { filter: brightness(1.15) }
button:focus-visible, select:focus-visible { outline: 2px solid white; outline-offset: 1px }
button.icon { flex: 1 0 24px; min-width: 0; max-width: 40px; padding: 0 }
select { width: auto }
button.play { width: 6rem; background: #ffd84d; color: var(--ink); font-weight: 700 }
button.take-sweep { gap: 5px; margin-left: auto; padding-inline: 10px; background: var(--peg); font-weight: 700 }
.take-sweep small { color: inherit; font-size: 0.75rem; font-weight: 400; font-variant-numeric: tabular-nums }
button.plant { padding-inline: 10px; background: var(--flag); font-weight: 700 }
button.undo { padding-inline: 10px }

@media (max-width: 640px) {
  .position { font-size: 0.8rem }
  .buttons { gap: 6px 4px }
  button.play, button.take-sweep, button.plant { order: -1; flex: 1 0 30%; margin: 0 }
  button.icon { flex: 1; min-width: 28px; max-width: none }
  button.undo { flex-basis: 100% }
}
