@import "stet/look";

@palette { color: #f0a830; gray: warm }

:root {
  --font-heading: "Iowan Old Style", "Palatino Linotype", Palatino, Georgia, "Liberation Serif", serif;
  --gold: #ffd76e;
  --blue: #8fe6f5;
}

body { background: #1b1d36 }

/* The room fills the window, and the middle column is left empty for the cupboard. */
main {
  position: relative;
  display: grid;
  grid-template: "board . desk" minmax(0, 1fr) / minmax(0, 20rem) 68dvh minmax(0, 20rem);
  gap: 1.5rem;
  justify-content: center;
  align-items: start;
  height: 100dvh;
  padding: 4dvh 1rem;
  outline: none;
  background: #1b1d36;
  font-variant-numeric: tabular-nums;
}

.stage, .stage canvas { position: absolute; inset: 0; width: 100%; height: 100% }

.stage, .charm {
  cursor: pointer;
  touch-action: none;
  user-select: none;
  -webkit-user-select: none;
  -webkit-tap-highlight-color: transparent;
}

/* Lengths are always blue and weights are always gold, here and on the cupboard's labels. */
.length { color: var(--blue) }
.weight { color: var(--gold) }

.desk {
  position: relative;
  grid-area: desk;
  display: grid;
  gap: 0.8rem;
  padding: 1rem 1.1rem;
  border: 2px solid #4a4f80;
  border-radius: 14px;
  background: #14162be6;
  box-shadow: 0 10px 30px #0007;
}

.gauges { display: grid; grid-template-columns: 1fr 1fr; gap: 0.3rem 0.5rem; margin: 0 }
.gauges dt { color: #b4b8dc; font-size: 0.85rem; font-weight: 400 }
.gauges dd { margin: 0; color: inherit; font-size: 1.6rem; font-weight: 700; line-height: 1.15; white-space: nowrap }
.gauges .jars { grid-column: 1 / -1; display: flex; gap: 0.5rem; align-items: baseline }
.gauges .jars dd { font-size: 0.95rem; font-weight: 400 }

.cube-law { display: flex; gap: 1rem; align-items: center; margin: 0; padding-top: 0.8rem; border-top: 1px solid #4a4f80 }
.cube-law svg { flex: none; width: 5.5rem }
.cube-law path { stroke: #5a220c; stroke-width: 0.035; stroke-linejoin: round }
.cube-law figcaption { color: inherit; font-size: 1rem }
.cube-law p { margin: 0 }
.cube-law small { color: #b4b8dc; font-size: 0.78rem }

.charm { height: 3.5rem; border-radius: 12px; font-size: 1.15rem; font-weight: 700; box-shadow: 0 4px 0 #8f5a10 }
.charm.held { translate: 0 3px; background: #ffe9a8; box-shadow: 0 0 26px var(--gold) }
