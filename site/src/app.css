.page { min-height: 100dvh; background: #fff3dc; color: var(--ink) }

/* The street grows taller as it grows wider, so a short window limits the width too. */
main { --panel: 330px; max-width: calc(clamp(790px, 263dvh - 1110px, 1470px) + var(--panel)); margin: auto; padding: 10px 16px }
.outing { display: grid; grid-template-columns: minmax(0, 1fr) var(--panel); gap: 12px; margin: 8px 0 0; padding: 0 }

header { display: flex; align-items: center; gap: 4px 20px }
h1 { font-size: 1.35rem; font-weight: 800; white-space: nowrap }
header :global([role="tablist"]) { flex: 1; flex-wrap: wrap; gap: 2px; min-width: 0; border: 0; box-shadow: none }

header :global([role="tab"]) {
  min-height: 34px;
  padding: 0 10px;
  border: 0;
  border-radius: 17px;
  box-shadow: none;
  font-size: 0.8rem;
}

header :global([role="tab"][aria-selected="true"]) { background: var(--ink); color: white }

.dashboard {
  display: grid;
  grid-template: "street" / minmax(0, 1fr);
  overflow: hidden;
  border-radius: 18px;
  background: var(--ink);
  box-shadow: 0 6px 24px #2b235033;
}

/* The dashboard alone sets the height, and the panel scrolls beside it. */
aside {
  display: flex;
  flex-direction: column;
  gap: 12px;
  contain: size;
  overflow-y: auto;
  scroll-padding-bottom: 16rem; /* This keeps the focus clear of what's pinned at the panel's foot. */
  padding: 18px;
  border-radius: 18px;
  background: white;
  box-shadow: 0 6px 24px #2b23501a;
}

/* A short window has width to spare, and a wider panel needs less scrolling. */
@media (min-width: 1280px) and (max-height: 740px) {
  main { --panel: 470px }
}

/* This keeps the streets' names to one row, where a second would push the charts off the screen. */
@media (min-width: 1001px) and (max-width: 1180px) {
  header { gap: 8px }
  h1 { font-size: 1.1rem }
  header :global([role="tab"]) { padding: 0 6px }
}

@media (max-width: 1000px) {
  main { padding: 8px }
  header { flex-wrap: wrap; justify-content: space-between }
  header :global([role="tablist"]) { order: 1; flex-basis: 100% }
  .outing { grid-template-columns: minmax(0, 1fr) }
  aside { contain: none }
}

/* On a phone the streets' names take several rows, so the header is tightened to make room. */
@media (max-width: 640px) {
  header { gap: 0 8px }
  header :global([role="tablist"]) { gap: 0 }
  header :global([role="tab"]) { flex: 1 0 auto; min-height: 30px; padding: 0 5px }
}
