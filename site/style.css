@import "stet/look";

@palette { color: #f0b94d; gray: cool }

:root {
  --night: #0b1026;
  --cream: #f6eedc;
  --font-heading: "Iowan Old Style", "Palatino Linotype", Palatino, Georgia, "Liberation Serif", serif;
}

body { background: var(--night) }

.game { height: 100dvh; display: grid; color: var(--cream) }
.stage { position: relative; min-width: 0; min-height: 0 }
.stage canvas { position: absolute; inset: 0; width: 100%; height: 100% }
