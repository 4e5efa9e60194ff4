@import "stet/look";

@palette { color: #f0a830; gray: warm }

:root {
  --font-heading: "Iowan Old Style", "Palatino Linotype", Palatino, Georgia, "Liberation Serif", serif;
  --gold: #ffd76e;
}

body { background: #1b1d36 }

main { position: relative; height: 100dvh }

.stage, .stage canvas { position: absolute; inset: 0; width: 100%; height: 100% }
