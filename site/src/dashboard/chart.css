svg { position: absolute; width: 100%; height: 100%; overflow: visible }
svg :global(*) { vector-effect: non-scaling-stroke }
.rule { stroke: #ffffff18 }

small { position: absolute; left: calc(100% + var(--scale-gap)); font-size: 0.62rem; color: #b3aadb }
.top { top: 0 }
.bottom { bottom: 0 }

/* style.css gives each gauge its --trace. */
.area { fill: var(--trace); opacity: 0.14 }
.trace { fill: none; stroke: var(--trace); stroke-width: 2.5; stroke-linejoin: round }
