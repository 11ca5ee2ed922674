@import "stet/look";

@palette { color: #e9b96a; gray: cool }

:root {
  --font-heading: "Iowan Old Style", "Palatino Linotype", Palatino, Georgia, "Liberation Serif", serif;
  --night: #0d1428;
  --cream: #f4eddc;
  --mist: #b4bdd6;
  --gold: #f1c877;
  --weed: #7fe0c0;
  --rust: #ff9582;
  --hairline: rgb(255 255 255 / 0.14);
}

html, body { height: 100%; overflow: hidden; background: var(--night) }
main { color: var(--cream); outline: none }
h1, h2, h3 { font-family: var(--font-heading); font-weight: 400; letter-spacing: 0 }
h1, h2, h3, p { margin: 0 }
strong { color: var(--gold); font-weight: inherit }

#stage { position: fixed; inset: 0; width: 100%; height: 100%; touch-action: none; user-select: none; outline: none }

/* Stet's own notices are outside main, and keep their colors. */
:where(main) button { color: var(--cream); background: rgb(255 255 255 / 0.07); border-color: var(--hairline); touch-action: manipulation }
:where(main) button:hover { background: rgb(255 255 255 / 0.16) }
button.primary, button[aria-pressed=true] { color: #241a0c; background: var(--gold); border-color: transparent }
button[role=tab] { background: none }
button.danger { color: var(--rust) }
button kbd { padding: 0 0.3em; font-size: 0.7rem; color: inherit; background: none; border: 1px solid; box-shadow: none; opacity: 0.65 }

.panel {
  padding: 0.75rem 1rem;
  background: rgb(11 17 36 / 0.84);
  border: 1px solid var(--hairline);
  border-radius: 14px;
}

/* The title */

.title {
  position: fixed;
  inset: 0 auto 0 0;
  display: grid;
  align-content: safe center;
  justify-items: start;
  gap: min(1.1rem, 2.5vh);
  width: 60vw;
  padding: 1rem 13vw 1rem 6vw;
  overflow: auto;
  background: linear-gradient(to right, rgb(11 17 36 / 0.88), rgb(11 17 36 / 0.72) 60%, transparent);
}

.title h1 { font-size: clamp(2.4rem, min(7vw, 13vh), 6.5rem); line-height: 1 }
.title h1 small { display: block; font-size: 0.55em; font-style: italic; color: var(--weed) }
.title p { max-width: 27em; font: clamp(1rem, 2.8vh, 1.35rem) / 1.45 var(--font-heading) }
.title .primary { padding: 0.75rem 1.4rem; font-size: 1rem }

@media (orientation: portrait) {
  .title {
    inset: auto 0 0;
    width: auto;
    gap: 0.7rem;
    padding: 3rem 1.5rem 1.75rem;
    background: linear-gradient(transparent, rgb(11 17 36 / 0.85) 25%);
  }
  .title p { font-size: 1.05rem }
}

/* The dock, along the bottom */

.dock {
  position: fixed;
  inset: auto 0 0.75rem;
  display: grid;
  gap: 0.6rem;
  width: min(44rem, 100vw - 1rem);
  max-height: calc(100dvh - 1.5rem);
  margin-inline: auto;
  overflow: auto;
  text-align: center;
}

.buttons { display: flex; flex-wrap: wrap; justify-content: center; gap: 0.5rem 0.9rem; user-select: none }
.paces { display: flex; gap: 2px }
.paces button:not(:first-child) { border-start-start-radius: 0; border-end-start-radius: 0 }
.paces button:not(:last-child) { border-start-end-radius: 0; border-end-end-radius: 0 }

@media (max-width: 640px), (hover: none) {
  button kbd { display: none }
  .buttons { gap: 0.4rem }
  .buttons button { padding-inline: 0.6rem }
}

/* A second row of buttons would leave that much less room for the picture. */
@media (max-width: 400px) {
  .dock:not(.story) { padding-inline: 0.75rem }
  .dock .buttons button { padding-inline: 0.4rem }
}

@media (max-height: 500px) {
  .dock { bottom: 0.3rem; gap: 0.35rem; padding: 0.4rem 0.75rem }
  .dock button { min-height: 1.9rem; padding-block: 0 }
}

/* Offers, and the signs that betray them */

.story { animation: surface 0.5s }
.story h2 { font-size: clamp(1.2rem, 4vh, 1.8rem); line-height: 1.1 }
.story > p { font: clamp(0.9rem, 2.3vh, 1.1rem) / 1.35 var(--font-heading); text-wrap: balance }
.reckoning { width: min(56rem, 100vw - 1rem) }

@keyframes surface { from { opacity: 0 } }

.signs { display: grid; grid-template-columns: repeat(auto-fit, minmax(14rem, 1fr)); gap: 0.5rem 0.75rem; margin: 0; padding: 0 }
.sign { --tone: var(--weed); display: flex; align-items: center; gap: 0.7rem; margin: 0; text-align: start }
.sign.ominous { --tone: var(--rust) }
.sign > :first-child { flex: none; width: 5.25rem; height: 5.25rem; background: #2c3358; border: 2px solid var(--tone); border-radius: 12px }
.sign small { display: block; color: var(--tone); font-size: 0.68rem; letter-spacing: 0.08em; text-transform: uppercase }
.sign h3 { font-size: 1.1rem; line-height: 1.2 }
.sign p { color: var(--mist); font-size: 0.8rem; line-height: 1.3 }

@media (max-width: 640px), (max-height: 500px) {
  .sign > :first-child { width: 3.75rem; height: 3.75rem }
}

/* Nightfall */

.changes { display: flex; flex-wrap: wrap; justify-content: center; gap: 0.4rem; margin: 0.2rem 0; padding: 0; list-style: none }
.changes li { margin: 0; padding: 0.15rem 0.75rem; color: var(--weed); border: 1px solid; border-radius: 1rem }
.changes .unwelcome { color: var(--rust) }

/* The buttons in the corner */

.tools { position: fixed; top: 0.75rem; right: 0.75rem; display: flex; gap: 0.4rem }
.tools button:not(:hover) { background: rgb(11 17 36 / 0.84) }

@media (max-width: 640px) {
  .tools { top: 0.5rem; right: 0.5rem; flex-direction: column }
}
