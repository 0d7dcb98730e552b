@import "stet/look";

@palette { color: #5b3fd6; gray: warm }

:root {
  --radius: 12px;
  --ink: #2b2350;
  --paint: #e5173f;
  --flag: #d4148a;
  --peg: #1668e3;
  --font-heading: ui-rounded, "Trebuchet MS", system-ui, sans-serif;

  /* Meter 0 and the last meter are this far from the street picture's edges, as in plan.stet. */
  --track-start: 19%;
  --track-end: 3%;
}

@media (max-width: 640px) {
  :root { --track-start: 25%; --track-end: 8% }
}

.gauge-signal { --trace: #ffd84d }
.gauge-current { --trace: #4fe3c1 }
.gauge-depth { --trace: #c3a6ff }

/* Where the trade has a color for a kind of line, these follow it. */
.kind-cable { --line: #ff5468 }
.kind-branch { --line: #c3a6ff }
.kind-service { --line: #ffb0c8 }
.kind-gas { --line: #ffd84d }
.kind-water { --line: #4db5ff }
.kind-telecom { --line: #ffa03a }
.kind-drain { --line: #63d47f }

h1, h2, h3, p { margin: 0 }

@media (prefers-reduced-motion: reduce) {
  * { animation: none !important; transition: none !important }
}
