/* It stays in view while the notes scroll, since going to a note's place changes it. */
.cutaway {
  position: sticky;
  bottom: -18px;
  display: grid;
  gap: 4px;
  margin: auto -18px -18px;
  padding: 8px 18px;
  border-top: 1px solid #2b235022;
  background: white;
}

figcaption { margin: 0; color: inherit; font-size: 0.82rem }
svg { width: 100%; max-width: 420px; border-radius: 10px; font-size: 22px }
circle { fill: var(--line); stroke: #2a1a12; stroke-width: 4 }
circle.followed { stroke: white }
.field { fill: #ffd84d88; stroke: #d99a00; stroke-width: 3 }
.plumb { stroke: white; stroke-width: 3; stroke-dasharray: 6 6 }
.receiver { fill: #ffd84d; stroke: var(--ink); stroke-width: 3; stroke-linejoin: round }

ul { display: flex; flex-wrap: wrap; align-content: start; gap: 0 10px; min-height: 2lh; margin: 0; padding: 0; font-size: 0.72rem; list-style: none }
li { margin: 0 }
li::before { content: ""; display: inline-block; width: 9px; height: 9px; margin-right: 4px; border-radius: 50%; background: var(--line) }

/* The panel is wider here, as in app.css, so the list goes beside the picture. */
@media (min-width: 1280px) and (max-height: 740px) {
  .cutaway { grid-template-columns: 280px 1fr; column-gap: 10px }
  figcaption { grid-column: 1 / -1 }
}
