@import "stet/look";

@palette { color: #ff7a1f }

:root {
  --font-heading: "Iowan Old Style", "Palatino Linotype", Palatino, Georgia, serif;
  --basalt: #121011;
  --ash: #b3aaa5;
  --pumice: #f6ece3;
  --lava: #ff8a2b;
  background: var(--basalt);
}

main {
  display: grid;
  grid-template: minmax(0, 1fr) auto / minmax(0, 1fr);
  height: 100dvh;
  background: var(--basalt);
  color: var(--pumice);
}

.scene {
  position: relative;
  overflow: hidden;
  user-select: none;
}

.scene canvas {
  position: absolute;
  width: 100%;
  height: 100%;
  cursor: none;
  touch-action: none;
  outline-offset: -3px;
}

.scene header {
  position: absolute;
  inset: 1.1rem 1.4rem auto;
  pointer-events: none;
  text-shadow: 0 1px 3px #000, 0 0 18px #000;
}

h1 {
  margin: 0;
  font-size: clamp(1.4rem, 3.2vw, 2.4rem);
  line-height: 1.1;
}

.scene header p {
  margin: 0.3rem 0 0;
  font-size: clamp(0.85rem, 1.4vw, 1.05rem);
}
