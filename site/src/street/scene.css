.scene { grid-area: street; display: block; width: 100%; user-select: none }

.paint { fill: var(--paint); stroke: white; stroke-width: 1.5; animation: spray 350ms ease-out }
@keyframes spray { from { r: 0 } 70% { r: 6.5px } }

.locator { transition: translate 300ms ease-out }

.chalk { stroke: #f04fb0; stroke-width: 2; stroke-dasharray: 4 4 }
.pennant { animation: plant 300ms ease-in }
.pennant text { fill: white; font-size: 13px; font-weight: 700; text-anchor: middle }
@keyframes plant { from { translate: 0 -40px; opacity: 0 } }

/* On a phone the street is wider than the screen, and slides along to keep her in view. */
@media (max-width: 640px) {
  .scene {
    width: 200%;
    max-width: none;
    translate: clamp(-50%, 6% - var(--progress) * 78%, 0%);
    transition: translate 300ms ease-out;
  }
}
