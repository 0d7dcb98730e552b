@import "stet/look";

@palette { color: #5b3fd6; gray: warm }

:root {
  --radius: 12px;
  --ink: #2b2350;
  --paint: #e5173f;
  --flag: #d4148a;
  --font-heading: ui-rounded, "Trebuchet MS", system-ui, sans-serif;

  /* Meter 0 and the last meter are this far from the street picture's edges, as in plan.stet. */
  --track-start: 19%;
  --track-end: 3%;
}

@media (prefers-reduced-motion: reduce) {
  * { animation: none !important; transition: none !important }
}
