/* It shares the street's cell, so that nothing moves as she walks past a swept meter, and the dials,
   the charts and the notes all stay in view. */
.sweep {
  grid-area: street;
  justify-self: end;
  z-index: 1;
  display: flex;
  flex-direction: column;
  gap: 5px;
  width: 42%;
  margin: 8px;
  scroll-margin: 8px;
  padding: 8px 12px 10px;
  border-radius: 12px;
  background: var(--ink);
  box-shadow: 0 0 0 2px var(--peg), 0 4px 16px #0007;
}

.sweep.behind { justify-self: start }

header { display: flex; align-items: baseline; justify-content: space-between; gap: 8px }
h2 { font-size: 0.95rem; font-weight: 800 }
header p { font-size: 0.8rem; color: #cfc8ee }
.place { font-size: 0.95rem; color: white; font-variant-numeric: tabular-nums }

.plot { --scale-gap: 5px; position: relative; flex: 1; min-height: 60px; margin-right: 18px; background: #1c1738 }
.plot:has(:focus-visible) { outline: 2px solid white; outline-offset: 1px }
.plot :global(small) { pointer-events: none }
.peg-line { stroke: #4d9bff; stroke-width: 7 }
.pointer { stroke: white; stroke-width: 2 }
.knob, .dot-rim { stroke: white; stroke-width: 12; stroke-linecap: round }
.dot { stroke: var(--paint); stroke-width: 9; stroke-linecap: round }

/* An unseen slider covers the curve. It overhangs by half its thumb, which is then on the pointer. */
input {
  position: absolute;
  left: -12px;
  width: calc(100% + 24px);
  max-width: none;
  height: 100%;
  margin: 0;
  padding: 0;
  appearance: none;
  opacity: 0;
  cursor: ew-resize;
}

input::-webkit-slider-thumb { appearance: none; width: 24px; height: 60px }
input::-moz-range-thumb { width: 24px; height: 60px; border: 0 }

.axis { position: relative; display: flex; justify-content: space-between; margin-right: 18px; font-size: 0.68rem; color: #cfc8ee }
.dot-name { position: absolute; translate: -50%; color: #ff9aac; white-space: nowrap }

.figures { grid-template-columns: repeat(3, 1fr); line-height: 1.2; text-align: center }
.figures :global(dt) { font-size: 0.72rem; color: #cfc8ee }
.figures :global(dd) { font-size: 0.95rem; font-weight: 700; color: var(--trace); font-variant-numeric: tabular-nums; white-space: nowrap }

.actions { display: flex; gap: 6px }
button { flex: 1; height: 32px; min-height: 0; padding: 0 8px; border: 0; background-color: #463c7a; color: white; white-space: nowrap }
button:hover { filter: brightness(1.15) }
button:focus-visible { outline: 2px solid white; outline-offset: 1px }
button.put { background: var(--peg); font-weight: 700 }

/* A phone has no street to spare, so there it goes under the buttons. */
@media (max-width: 640px) {
  .sweep, .sweep.behind { grid-area: auto; justify-self: stretch; width: auto; margin: 0 3% 14px }
  .plot { flex: none; height: 110px }
  button { height: 40px }
}
