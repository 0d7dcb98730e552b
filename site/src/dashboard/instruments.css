.instruments { display: grid; gap: 8px; padding-bottom: 14px }

.instrument {
  display: grid;
  grid-template-columns: var(--track-start) 1fr var(--track-end);
  min-height: 88px;
}

.dial { display: grid; justify-items: center; align-content: center }
.dial svg { width: min(112px, 90%) }
.dial p { font-size: 0.85rem; color: #cfc8ee; text-align: center }
.figure { font-size: 1.05rem; color: var(--trace); font-variant-numeric: tabular-nums; white-space: nowrap }
.arc { fill: none; stroke: #ffffff22; stroke-width: 8; stroke-linecap: round }
.arc.lit { stroke: var(--trace); transition: stroke-dasharray 300ms }
.tick { stroke: #ffffff77; stroke-width: 1.5 }
.needle { fill: white; transition: rotate 350ms cubic-bezier(0.3, 1.5, 0.6, 1) }

.chart { --scale-gap: 2px; position: relative; background: #1c1738 }
.pen { stroke: white; stroke-width: 8; stroke-linecap: round }
.flag-line { stroke: #ff7ac8; stroke-width: 2; stroke-dasharray: 4 3 }
.trap { fill: #ff9d5c2e }

@media (max-width: 640px), (max-height: 740px) {
  .instrument { min-height: 66px }
  .dial svg { width: 76px }
  .dial p { font-size: 0.72rem; line-height: 1.2 }
  .figure { font-size: 0.9rem }
}

@media (max-width: 640px) {
  .figure { display: block }
}
