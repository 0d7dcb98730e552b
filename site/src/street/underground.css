/* The edge of the uncovered soil keeps pace with the roll, which ends up off the picture. */
.underground { animation: uncover 2.4s ease-in-out }
.roll { translate: 1060px 0; animation: roll 2.4s ease-in-out }
.spiral { animation: spin 2.4s ease-in-out }
@keyframes uncover { from { clip-path: inset(0 100% 0 0) } to { clip-path: inset(0 -6% 0 0) } }
@keyframes roll { from { translate: 0 0 } }
@keyframes spin { to { rotate: 5turn } }

.route { --bore: 14px; fill: none; stroke-linecap: round; stroke-linejoin: round }
.route.kind-service { --bore: 7px }
.route.kind-gas, .route.kind-water, .route.kind-drain { --bore: 17px }
.casing { stroke: #2a1a12; stroke-width: calc(var(--bore) + 4px) }
.core { stroke: var(--line); stroke-width: var(--bore) }
.joint { fill: #d9d6e4; stroke: #2a1a12; stroke-width: 2 }
.wrong-stretch { fill: #ff9d5c26 }

.line-name {
  fill: color-mix(in srgb, var(--line) 55%, white);
  stroke: #2a1a12;
  stroke-width: 4;
  stroke-linejoin: round;
  paint-order: stroke;
  font-size: 16px;
  font-weight: 700;
  text-anchor: middle;
}
