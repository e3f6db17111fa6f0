@import "stet/look";

@palette { color: #ff7a1f }

:root {
  --font-heading: "Iowan Old Style", "Palatino Linotype", Palatino, Georgia, serif;
  --basalt: #121011;
  --ash: #b3aaa5;
  --pumice: #f6ece3;
  --lava: #ff8a2b;
  background: var(--basalt);

  /* The page needs 18.75 by 37.5 rem upright, or 35.5 by 20 sideways. Text that's larger than 16
     pixels grows only as far as leaves it that much room. */
  --upright: min(100vw / 18.75, 100vh / 37.5);
  --sideways: min(100vw / 35.5, 100vh / 20);
  font-size: min(1rem, max(16px, var(--upright), var(--sideways)));
}

/* The layout goes by this one's width in rem, since a media query can't see that text size. */
main {
  container-type: inline-size;
  display: grid;
  grid-template: minmax(3rem, 1fr) auto / minmax(0, 1fr);
  height: 100dvh;
  background: var(--basalt);
  color: var(--pumice);
  font-size: medium;
}

main > * { font-size: var(--look-text) }

.scene {
  position: relative;
  overflow: hidden;
  user-select: none;
}

.scene canvas {
  position: absolute;
  width: 100%;
  height: 100%;
  cursor: none;
  touch-action: none;
  outline-offset: -3px;
}

.scene header {
  position: absolute;
  inset: 1.1rem 1.4rem auto;
  pointer-events: none;
  text-shadow: 0 1px 3px #000, 0 0 18px #000;
}

h1 {
  margin: 0;
  font-size: clamp(1.4rem, 3.2vw, 2.4rem);
  line-height: 1.1;
}

/* It keeps its line when there's no remark, so that the legend doesn't jump. */
.scene header p {
  min-height: 1lh;
  margin: 0.3rem 0 0;
  font-size: clamp(0.85rem, 1.4vw, 1.05rem);
}

.gob {
  margin-top: 0.4rem;
  color: #ffc978;
  font-size: clamp(0.85rem, 1.4vw, 1.05rem);
  font-variant-numeric: tabular-nums;
  font-weight: 600;
}

/* The rest of the header lets presses through to the map. */
.another {
  display: flex;
  width: fit-content;
  margin-top: 0.4rem;
  border: 1px solid;
  color: #ffc978;
  pointer-events: auto;
  text-shadow: none;
}

.legend {
  display: flex;
  gap: 1rem;
  margin: 0.5rem 0 0;
  padding: 0;
  font-size: 0.85rem;
  list-style: none;
}

.legend li::before {
  content: "";
  display: inline-block;
  width: 0.75em;
  height: 0.75em;
  margin-right: 0.4em;
  border-radius: 50%;
  background: var(--swatch);
  box-shadow: 0 0 0 1px #fff6;
}

.still { --swatch: #3f1468 }
.running { --swatch: #ffc52c }
.bursting { --swatch: #8bffff }

.dashboard {
  display: flex;
  flex-wrap: wrap;
  align-items: center;
  justify-content: space-between;
  gap: 0.5rem 1.5rem;
  padding: 0.6rem 1.4rem;
  border-top: 1px solid #2e2827;
}

.dashboard dl {
  display: flex;
  gap: 1.5rem;
  margin: 0;
}

.dashboard dt, #vent-label {
  color: var(--ash);
  font-size: 0.68rem;
  letter-spacing: 0.07em;
  text-transform: uppercase;
  white-space: nowrap;
}

.dashboard dd {
  position: relative;
  margin: 0;
  font-size: 1.05rem;
  font-variant-numeric: tabular-nums;
  line-height: 1.5rem;
  white-space: nowrap;
}

/* Each figure has room to grow, so that nothing shifts as it does. */
.ledger div { min-width: 6.2rem }
.land { min-width: 4.8rem }

.molten dd { color: var(--lava) }
.solid dd::before { content: "+" }
.erupted dd::before { content: "=" }

.ledger dd::before {
  position: absolute;
  left: -1.1rem;
  color: var(--ash);
}

.strain {
  width: 6.5rem;
  height: 0.5rem;
  margin-block: 0.5rem;
  overflow: hidden;
  border-radius: 1rem;
  background: linear-gradient(90deg, #5c1408, #e8390c 60%, #ffd35c);
}

/* This covers the part of the gauge that hasn't been reached. */
.strain div {
  height: 100%;
  margin-left: auto;
  background: #332d2c;
  transition: width 0.25s linear;
}

.vent, .tools {
  display: flex;
  align-items: center;
}

.vent { gap: 0.6rem }
.tools [aria-pressed="true"] { color: var(--lava) }

.tools svg { width: 1.15rem; height: 1.15rem }

/* The guide scrolls, so its text can be as large as the browser asks for. */
.guide { width: min(39rem, 100vw - 2rem); font-size: max(var(--look-text), 0.875em) }
.guide h2 { outline: none; font: bold max(1.6rem, 1.6em) var(--font-heading) }
.guide h3 { font: bold max(1.15rem, 1.15em) var(--font-heading) }
.guide li { margin-block: 0.3rem }

@container (width < 71.875rem) {
  .dashboard { gap: 0.3rem 0.75rem; padding: 0.5rem 0.75rem }
  .dashboard dl { gap: 1rem }
  .dashboard dt, #vent-label { font-size: 0.6rem }
  .dashboard dd { font-size: 0.85rem }
  .ledger div { min-width: 4.9rem }
  .ledger dd::before { left: -0.8rem }
  .land { min-width: 3.9rem }
  .strain { width: 4rem }
  .vent button { padding-inline: 0.5rem; font-size: 0.8rem }
}

@container (width < 58.75rem) {
  .dashboard { display: grid; grid-template-columns: auto auto }
  .tools { min-width: 0 }
  .tools button { flex-shrink: 1; min-width: 0 }
}

@container (width < 35rem) {
  /* The vent is at the top here, so the remarks go over the sea. */
  .scene header { display: flex; flex-direction: column; inset: 0.7rem 0.75rem }
  .scene header p { margin-top: auto }
  .dashboard { grid-template-columns: auto minmax(0, 1fr) }
  .ledger { grid-column: 1 / -1 }
  .ledger div { flex: 1 }
  .vent { grid-area: 3 / 1 / 4 / -1 }
  .vent .segmented, .vent button { flex: 1 }
  .tools { justify-content: end }
  .tools button { flex-basis: 2.2rem }
}

@container (width < 21.875rem) {
  .dashboard { column-gap: 0.25rem; padding-inline: 0.5rem }
  .dashboard .gauges { gap: 0.4rem }

  /* Figures that outgrow the row take another, and each keeps room for the sign before it. */
  .dashboard .ledger { flex-wrap: wrap; gap: 0 }
  .ledger div { min-width: auto }
  .ledger div + div { margin-left: 1rem }
}
