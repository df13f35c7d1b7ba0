@import "stet/look";

@palette { color: #9668ff }

:root {
  --pink: #ff2e9a;
  --orange: #ff8a30;
  --green: #34eb80;
  --blue: #4aaaff;
  --honey: #ffc45c;
  --violet: #b79aff;
  --radius: 14px;
  --font-sans: ui-rounded, "SF Pro Rounded", "Nunito", system-ui, sans-serif;
}

body { background: #090716 }

main {
  /* These are a unit of the stage, and how far down the window its middle is. */
  --unit: min(100vw / 640, (100dvh - 188px) / 1000);
  --middle: calc(50dvh - 38px);
  position: fixed;
  inset: 0;
  color: #e6defa;
  -webkit-user-select: none;
  user-select: none;
}

canvas { display: block; width: 100%; height: 100%; cursor: none; touch-action: none }
canvas:focus-visible { outline-offset: -2px }

/* camera.stet leaves room for the title and the controls, so its sizes have to match these. */
main > header {
  position: absolute;
  inset: 0 84px auto 6px;
  height: 56px;
  display: grid;
  place-content: center;
  pointer-events: none;
}

h1 {
  display: flex;
  gap: 4px;
  margin: 0;
  filter: drop-shadow(0 0 2px var(--pink)) drop-shadow(0 0 9px var(--pink));
}

h1 svg {
  width: auto;
  height: min(32px, 5.2vw);
  fill: none;
  stroke: #ffd3ea;
  stroke-width: 3.6;
  stroke-linecap: round;
  stroke-linejoin: round;
}

h1 .arrow { stroke: #ffe2a8 }

/* The bear's speech is below the left ring, and stops short of the rain that falls there.
   camera.stet keeps the street's rain off its other side, so its sizes have to match these. */
.remark {
  position: absolute;
  right: calc(50% + 199 * var(--unit));
  top: calc(var(--middle) - 354 * var(--unit));
  max-width: min(max(72px, 138 * var(--unit)), 50% - 199 * var(--unit) - 1px);
  margin: 0;
  padding: 0.45em 0.1em;
  border: 1.5px solid #ffdf9f;
  border-radius: 1.1em 1.1em 0.15em;
  background: #0b091ad0;
  box-shadow: 0 0 12px -2px var(--honey), inset 0 0 10px -4px var(--honey);
  color: #ffeecb;
  font-size: max(min(11px, (50vw - 199 * var(--unit)) / 6.6), 17.5 * var(--unit));
  font-style: italic;
  line-height: 1.2;
  letter-spacing: -0.02em;
  text-wrap: balance;
  text-align: center;
  pointer-events: none;
}

/* This points up at the right ring. */
.ring-hint {
  position: absolute;
  left: calc(50% + 170 * var(--unit));
  top: calc(var(--middle) - 358 * var(--unit));
  translate: -50%;
  display: grid;
  justify-items: center;
  width: max(4em, 124 * var(--unit));
  margin: 0;
  color: #cfe8ff;
  font-size: max(11px, 17.5 * var(--unit));
  line-height: 1.2;
  text-align: center;
  text-shadow: 0 0 10px var(--blue);
  pointer-events: none;
}

.ring-hint svg { width: 1.5em; height: 1.5em }

aside {
  position: absolute;
  inset: auto 0 0;
  height: 132px;
  display: flex;
  flex-direction: column-reverse;
  align-items: center;
  gap: 10px;
  padding: 0 12px 14px;
  pointer-events: none;
}

aside button { pointer-events: auto }

.tools { display: flex; gap: min(10px, 2vw); width: min(100%, 420px) }

/* Each button is a little neon sign, which is lit while it's in use. */
.tools button {
  flex: 1;
  display: flex;
  flex-direction: column;
  align-items: center;
  gap: 2px;
  padding: 8px 3px 6px;
  border: 2px solid color-mix(in srgb, var(--glow) 35%, transparent);
  border-radius: var(--radius);
  background: #0b091acc;
  color: color-mix(in srgb, var(--glow) 75%, #cfc8e6);
  font-size: min(14px, 3.3vw);
  font-weight: 600;
  white-space: nowrap;
  cursor: pointer;
  transition: border-color 0.2s, box-shadow 0.2s, color 0.2s, opacity 0.2s;
}

.tools svg { width: 22px; height: 22px }
.tools button:hover:where(:enabled) { border-color: var(--glow) }
.tools button:disabled { opacity: 0.4; cursor: default }
.tools .undo { min-width: 44px; min-height: 44px }

.tools button[aria-pressed="true"] {
  border-color: color-mix(in srgb, var(--glow) 45%, white);
  color: color-mix(in srgb, var(--glow) 25%, white);
  box-shadow: 0 0 4px var(--glow), 0 0 22px -2px var(--glow), inset 0 0 14px -3px var(--glow);
  text-shadow: 0 0 10px var(--glow);
}

.tool-claw { --glow: var(--orange) }
.tool-rain { --glow: var(--blue) }
.tool-jar { --glow: var(--pink) }
.tool-balm { --glow: var(--green) }
.undo { --glow: var(--violet) }

.advice { margin: 0; color: #bfb5de; font-size: 14px; line-height: 1.35; text-align: center }

.extras { position: absolute; top: 8px; right: 8px; display: flex }
.extras button { color: var(--violet) }
.extras svg { width: 22px; height: 22px }

dialog {
  border: 1.5px solid var(--violet);
  background: #0f0b24;
  box-shadow: 0 0 40px -10px var(--violet);
}

dialog h2 { outline: none }
dialog p { color: inherit }
dialog b { color: var(--glow); text-shadow: 0 0 12px var(--glow) }

@media (min-aspect-ratio: 5/4) {
  /* The stage is 64% as wide as the window is high, and this is what's left on each side. */
  main { --wing: calc(50vw - 32dvh); --unit: 0.1dvh; --middle: 50dvh }

  /* In a short window, the speech reaches past the stage, and the title makes room for it. */
  main > header { inset: 27% auto auto 0; width: min(var(--wing), 50vw - 199 * var(--unit) - 72px); height: auto }
  h1 { flex-direction: column; align-items: start; gap: 1.4vh; rotate: -4deg }
  h1 svg { height: min(7.5vh, var(--wing) / 6) }

  aside {
    inset: 25% 0 auto auto;
    width: calc(var(--wing) - 4vh);
    height: auto;
    flex-direction: column;
    gap: 2.4vh;
  }

  .tools, .advice { width: min(100%, 208px) }
  .tools { flex-direction: column; gap: 1.6vh }
  .tools button { flex-direction: row; justify-content: start; gap: 12px; padding: 1.3vh 18px; font-size: clamp(14px, 2.2vh, 18px) }
  .advice { font-size: clamp(12px, 1.9vh, 16px); text-align: start }
}

/* A phone on its side has no room for a fifth button in the column, so Undo goes under the title. */
@media (min-aspect-ratio: 5/4) and (max-height: 480px) {
  .tools .undo { position: fixed; left: 12px; bottom: 14px; gap: 6px; padding-inline: 8px }
}

/* High-contrast colors leave the wall dark. They put a backing behind text, but not behind icons. */
@media (forced-colors: active) {
  .ring-hint svg { background: Canvas; color: CanvasText }
  .extras button { background: ButtonFace; color: ButtonText }
  .extras button[aria-pressed="true"] { background: ButtonText; color: ButtonFace }
  .extras button:focus-visible { outline-color: currentColor; outline-offset: -5px }
}
