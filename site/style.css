@import "stet/look";

@palette { color: #f7c815; gray: warm }

:root {
  --slime: #f7c815;
  --ink: #f1eddc;
  --faint-ink: #a9ad98;
  --line: #2c3326;
  --serif: "Iowan Old Style", "Palatino Linotype", Palatino, Georgia, serif;
}

html, body { background: #090b08; color: var(--ink) }

/* On a narrow screen, everything is in one column. */
main {
  display: grid;
  gap: 1.1rem;
  max-width: 40rem;
  margin-inline: auto;
  padding: 1rem 1rem 2rem;
  background: none;
}

h1 { font: 400 1.9rem/1 var(--serif); letter-spacing: -0.01em; color: var(--slime) }

h2 {
  margin-bottom: 0.55rem;
  font-size: 0.72rem;
  letter-spacing: 0.12em;
  text-transform: uppercase;
  color: var(--faint-ink);
}

header p, section > p { margin: 0.65rem 0 0; font-size: 0.9rem; line-height: 1.5; color: var(--faint-ink) }

/* The agar is the background, and the rings of shadow are the glass. */
.dish {
  position: relative;
  justify-self: center;
  width: min(100% - 1rem, 100svh - 3.5rem);
  aspect-ratio: 1;
  border-radius: 50%;
  background: radial-gradient(circle at 42% 38%, #1a2217, #10160f 62%, #0b100b);
  box-shadow:
    inset 0 0 2.5rem #000a,
    0 0 0 1px #46523f,
    0 0 0 7px #151b14,
    -1px -1px 0 7px #93a38b,
    0 0 0 8px #46523f,
    0 0 7rem 0.5rem #f7c81512;
  user-select: none;
  -webkit-user-select: none;
}

.dish canvas { position: absolute; inset: 0; width: 100%; height: 100% }
#film { border-radius: 50% }
#slime:focus { outline: none }
.dish:has(#slime:focus-visible) { outline: 2px solid #f7c81580; outline-offset: 9px }

/* Containing its layout keeps the glass from giving the page anything to scroll to. */
.surface {
  position: absolute;
  inset: 0;
  contain: layout;
  touch-action: none;
  cursor: crosshair;
  -webkit-tap-highlight-color: transparent;
}

.surface:has(.with-pinch) { cursor: grab }
.surface:has(.with-pinch.held) { cursor: grabbing }

/* A stroke can start up to 5 mm beyond the rim, though buttons that lie there stay on top. */
.glass { position: absolute; inset: calc(-5% - 1px); border-radius: 50%; pointer-events: none }
.surface:has(.with-cut, .with-fence) .glass { pointer-events: auto }
.choices button, .keys summary { position: relative }

/* Presses go through the notice, and the keyboard's ring shows through it. */
.epitaph { position: absolute; inset: 0; display: grid; place-content: center; pointer-events: none }
.epitaph p { margin: 0; padding: 0.6rem 1rem; border-radius: 1rem; background: #10160fb3; font: 1.6rem var(--serif); text-align: center }
.epitaph small { display: block; margin-top: 1.2rem; font-size: 1rem; color: var(--ink) }

/* The rim crosses the diagonal at 85.4%, so this corner is beyond it at any size. */
.epitaph button {
  position: absolute;
  top: 87%;
  left: 87%;
  height: auto;
  min-height: 2.5rem;
  padding: 0.2rem 0.55rem;
  font-size: 0.8rem;
  line-height: 1.15;
  white-space: normal;
  pointer-events: auto;
}

.controls, .extras { display: grid; gap: 1.4rem; align-content: start }
#hint { min-height: 3em; color: var(--ink) }

.choices { display: grid; grid-auto-flow: column; grid-auto-columns: 1fr; gap: 0.35rem }

.choices button {
  min-width: 0;
  min-height: 2.5rem;
  padding: 0.3rem;
  border: 1px solid var(--line);
  border-radius: 0.6rem;
  background: #11150f;
  color: var(--ink);
}

.choices button:hover { border-color: var(--slime) }
.choices button[aria-pressed="true"] { border-color: var(--slime); background: #2c2709; color: var(--slime) }
.way-back { margin-top: 0.35rem }

.tools button { flex-direction: column; height: 4.2rem; padding-inline: 0 }
.tools button[aria-pressed="true"] { background: var(--slime); color: #1a1502 }
.tools svg { width: 1.4rem; height: 1.4rem }

.census { display: flex; align-items: center; justify-content: space-between; gap: 0.5rem }
#pieces { margin: 0; font: 1.3rem/1 var(--serif); color: var(--ink); white-space: nowrap }
#pieces strong { font-size: 2.2em; font-weight: 400; font-variant-numeric: lining-nums; color: var(--slime) }

.census ul {
  margin: 0;
  padding: 0;
  list-style: none;
  text-align: end;
  font-size: 0.8rem;
  font-variant-numeric: tabular-nums;
  color: var(--faint-ink);
}

/* Three lines have to fit beside the count of pieces, or the dish would move in mid stroke. */
.census ul:has(#walled-off) { line-height: 1.15 }
#walled-off { color: #ff7ad9 }

.lens { display: flex; align-items: center; gap: 0.9rem }
.lens svg { flex: none; width: 6.8rem; border: 2px solid #8fd8ff; border-radius: 50%; background: #141b11 }
.lens .vein { stroke: #e9b30b; stroke-linecap: round }
.lens .vein.cut { stroke: #ff8a6e; stroke-dasharray: 1 5 }
.lens .arrow path { fill: currentColor; stroke: #10160f; stroke-width: 1.5; stroke-linejoin: round }
.lens .inward { color: #8fd8ff }
.lens .outward { color: #ffc4e0 }
.lens dl { display: block; margin: 0 }
.lens dt { font-size: 0.8rem }
.lens dd { margin: 0; font-size: 1.1rem; font-variant-numeric: tabular-nums; white-space: nowrap }
.lens dd + dt { margin-top: 0.5rem }

.keys { border: none; font-size: 0.85rem; color: var(--faint-ink) }
.keys p { margin: 0.5rem 0 }

/* On a wide screen, the dish has a column on each side. */
@media (min-width: 62rem) {
  main {
    grid-template:
      "header   dish census" 3rem
      "header   dish extras" auto
      "controls dish extras" minmax(0, 1fr)
      / 14.5rem minmax(0, calc(100dvh - 2rem)) 14.5rem;
    justify-content: space-evenly;
    gap: 1.5rem 1rem;
    max-width: none;
    height: 100dvh;
    padding: 1.75rem 1.5rem;
  }

  h1 { font-size: 2.8rem }
  header { grid-area: header }
  .dish { grid-area: dish; align-self: center }
  .census { grid-area: census; align-self: start }
  .controls { grid-area: controls }
  .extras { grid-area: extras }
  .tools { grid-auto-flow: row; grid-template-columns: repeat(3, 1fr) }
  .tools button { font-size: 0.78rem }
  #hint { min-height: 6em }
}
