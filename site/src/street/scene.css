.scene { display: block; width: 100%; user-select: none }

.paint { fill: var(--paint); stroke: white; stroke-width: 1.5; animation: spray 350ms ease-out }
@keyframes spray { from { r: 0 } 70% { r: 6.5px } }

.locator { transition: translate 300ms ease-out }
