.turntable {
  display: grid;
  place-items: center;
  aspect-ratio: 1;
  border-radius: 50%;
  background: radial-gradient(closest-side, #050303 86%, #1d130d 91%, #241810 99%);
  box-shadow: 0 0 0 1px rgb(226 182 115 / 0.22), 0 1.5rem 4rem rgb(0 0 0 / 0.6);
  user-select: none;
  -webkit-user-select: none;
}

.turntable > *, .platter > * { grid-area: 1 / 1; width: 100% }

/* It's clipped, since the corners of a square that's turning would widen the page. */
.turntable { overflow: clip; transition: box-shadow 1.2s }
.platter { display: grid; will-change: rotate; transition: rotate var(--coast) ease-out }
.spinning .platter { transition: none }

.won { --gleam: #ffd24a; box-shadow: 0 0 0 2px var(--brass), 0 0 5rem rgb(255 190 80 / 0.4) }

.overlay { position: relative; border-radius: 50%; cursor: crosshair; touch-action: none }

.bronze {
  aspect-ratio: 1;
  border-radius: 50%;
  background:
    repeating-radial-gradient(rgb(255 235 200 / 0.04) 0 1px, rgb(40 20 0 / 0.04) 2px 3px),
    radial-gradient(circle at 76% 80%, rgb(70 130 110 / 0.2), transparent 32%),
    conic-gradient(
      from -42deg,
      #c8975a, #94642f 9%, #74491f 22%, #8f602d 38%, #bd8b4e 50%,
      #8f602d 61%, #6f451d 75%, #94642f 90%, #c8975a
    );
  box-shadow: inset 0 2px 2px rgb(255 232 185 / 0.6), inset 0 -3px 4px rgb(30 12 0 / 0.7);
}
