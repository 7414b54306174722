@import "stet/look";

@palette { color: #f0b94d; gray: cool }

:root {
  --night: #0b1026;
  --panel: #111733;
  --line: #f6eedc1f;
  --cream: #f6eedc;
  --dim: #aab0cc;
  --gold: #ffd479;
  --font-heading: "Iowan Old Style", "Palatino Linotype", Palatino, Georgia, "Liberation Serif", serif;
}

body, body > .dark { background: var(--night) }

dialog { background: var(--panel); color: var(--cream) }
button:not(.primary, .ghost, .link, [role=tab]) { background: #f6eedc14; color: var(--cream) }
button:not(.primary, .ghost, .link, [role=tab]):hover { background: #f6eedc29 }

/* Until the ending, a notice goes over the title, since Launch is in the bottom corner. */
.toasts.over-title { --toasts-inset: 0.5rem 0.5rem auto auto }

/* The chart fills the window, with a panel down its side. */
.game {
  display: grid;
  grid-template:
    "stage masthead" auto
    "stage manifest" auto
    "stage controls" 1fr / 1fr 23.5rem;
  min-height: 100dvh;
  background: var(--panel);
  color: var(--cream);
}

.masthead { grid-area: masthead; padding: 1.1rem 1.4rem 0.4rem }
.masthead h1 { margin: 0; font-size: 2rem; font-weight: 400; letter-spacing: -0.01em }
.masthead em { color: var(--gold) }
.masthead p { margin: 0.1rem 0 0; color: var(--dim); font-size: 0.85rem; line-height: 1.4 }

/* In a short window, the panel scrolls and the chart stays in view. */
.stage {
  grid-area: stage;
  position: sticky;
  top: 0;
  display: grid;
  grid-template-rows: 1fr auto auto;
  height: 100dvh;
  background: var(--night);
}

.window { position: relative }

/* Only its buttons take the pointer, so that the route can be dragged beneath it. */
.toolbar { position: absolute; inset: 0.8rem 0.8rem auto; z-index: 1; display: flex; pointer-events: none }
.toolbar > * { pointer-events: auto }
.toolbar .end { display: flex; margin-left: auto }

.window canvas {
  position: absolute;
  inset: 0;
  width: 100%;
  height: 100%;
  mask-image: linear-gradient(to top, transparent, black 1.2rem);
  touch-action: none;
}

.stage .grabbable { cursor: grab }
.stage .grabbed { cursor: grabbing }

/* A narrow chart has no spare corner, so its buttons get a row of their own. */
@media (width < 80rem) {
  .stage { grid-template-rows: auto 1fr auto auto }
  .toolbar { position: static; padding: 0.2rem 0.3rem }
}

@media (max-width: 52rem) {
  .game { grid-template: "masthead" auto "stage" auto "controls" auto "manifest" 1fr / minmax(0, 1fr) }
  .masthead { padding: 0.7rem 1rem }
  .masthead h1 { font-size: 1.6rem }
  .stage { position: relative; height: auto }
  .window { height: min(100vw, 70dvh) }
}

/* On an upright phone, the chart stays at the top, and leaves room for three dials and Launch. */
@media (max-width: 52rem) and (min-height: 40rem) {
  .game {
    --chart-height: min(100vw, max(38dvh, 100dvh - 30rem));
    --stage-height: calc(var(--chart-height) + 9.5rem);
    display: flex;
    flex-direction: column;
  }

  .masthead { padding-block: 0.4rem 0.3rem }
  .masthead h1 { font-size: 1.4rem }
  .masthead p { font-size: 0.8rem; line-height: 1.25 }
  .stage { position: sticky; z-index: 1 }
  .window { height: var(--chart-height) }
  .manifest { order: 1 }

  /* A control that's in use comes out from under the chart and Launch. */
  .controls :is(.dial, input, button:not(.primary)) { scroll-margin-block: var(--stage-height) 3.6rem }
}
