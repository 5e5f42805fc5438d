@import "stet/look";

@palette { color: #f7c815; gray: warm }

body { background: #0b0d0a }

main { display: grid; place-items: center; min-height: 100dvh }

/* The agar is the background, and the rings of shadow are the glass. */
.dish {
  position: relative;
  width: min(100vw - 3rem, 100dvh - 3.5rem);
  aspect-ratio: 1;
  border-radius: 50%;
  background: radial-gradient(circle at 42% 38%, #1c2418, #10160f 62%, #0b100b);
  box-shadow:
    inset 0 0 2.5rem #000a,
    0 0 0 1px #d8efd040,
    0 0 0 7px #b9d8b812,
    0 0 0 8px #d8efd052,
    0 1.5rem 4rem 0.5rem #000;
}

.dish canvas { position: absolute; inset: 0; width: 100%; height: 100% }
#film { border-radius: 50% }
#slime { touch-action: none }
