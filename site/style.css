@import "stet/look";

@palette { color: #9668ff }

:root {
  --pink: #ff2e9a;
  --orange: #ff8a30;
  --green: #34eb80;
  --blue: #4aaaff;
  --honey: #ffc45c;
  --violet: #b79aff;
  --radius: 14px;
  --font-sans: ui-rounded, "SF Pro Rounded", "Nunito", system-ui, sans-serif;
}

body { background: #090716 }

main {
  position: fixed;
  inset: 0;
  color: #e6defa;
  -webkit-user-select: none;
  user-select: none;
}

canvas { display: block; width: 100%; height: 100%; cursor: none; touch-action: none }

/* camera.stet leaves room for the title and the controls, so its sizes have to match these. */
main > header {
  position: absolute;
  inset: 0 0 auto;
  height: 56px;
  display: grid;
  place-content: center;
  pointer-events: none;
}

h1 {
  display: flex;
  gap: 4px;
  margin: 0;
  filter: drop-shadow(0 0 2px var(--pink)) drop-shadow(0 0 9px var(--pink));
}

h1 svg {
  width: auto;
  height: min(32px, 6.4vw);
  fill: none;
  stroke: #ffd3ea;
  stroke-width: 3.6;
  stroke-linecap: round;
  stroke-linejoin: round;
}

h1 .arrow { stroke: #ffe2a8 }

@media (min-aspect-ratio: 5/4) {
  /* The stage is 64% as wide as the window is high, and this is what's left on each side. */
  main { --wing: calc(50vw - 32dvh) }

  main > header { inset: 20% auto auto 0; width: var(--wing); height: auto }
  h1 { flex-direction: column; align-items: start; gap: 1.4vh; rotate: -4deg }
  h1 svg { height: min(7.5vh, var(--wing) / 6) }
}
