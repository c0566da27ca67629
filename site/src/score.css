.score { border: 1px solid var(--line); border-radius: 0.75rem; background: rgb(0 0 0 / 0.25) }

.lap { display: flex; padding: 0.35rem 0.5rem }
.lap + .lap { border-top: 1px solid var(--line) }

.legend {
  display: grid;
  grid-template: 1fr 1fr / 1.6rem 2rem;
  align-items: center;
  color: var(--faint-ink);
  font-size: 0.7rem;
}

.legend button {
  grid-row: span 2;
  display: grid;
  place-items: center;
  align-content: center;
  gap: 0.15rem;
  height: 100%;
  margin-right: 0.25rem;
  border-radius: 0.4rem;
  color: var(--brass);
  font: italic 1.1rem / 1 var(--font-heading);
}

.legend button:hover { background: var(--line) }
.legend :global(svg) { width: 0.7rem; height: 0.7rem; fill: currentColor }

.beat { position: relative; flex: 1; min-width: 0; display: grid; grid-template-columns: 100%; gap: 3px; padding: 3px 1px; border-radius: 0.4rem; touch-action: manipulation }
.beat:disabled { opacity: 1; cursor: default }
.downbeat { margin-left: 0.25rem }
.next { box-shadow: inset 0 0 0 1px var(--brass) }
.wrong { background: rgb(255 90 70 / 0.3); box-shadow: inset 0 -2px 0 var(--wrong) }
.sounding { background: rgb(255 233 184 / 0.3) }

/* These leave the outline to the focus, and the shadow and the background to the marks above. */
.picked::after, .gave-way::after { content: ""; position: absolute; inset: -1px 0; border: 2px solid var(--picked); border-radius: inherit }
.gave-way::after { border-style: dotted }

.wanted, .played { display: grid; justify-self: center; width: min(100%, 1.5rem); aspect-ratio: 1; container-type: inline-size }
.played:empty { border-radius: 50%; background: rgb(255 255 255 / 0.05) }

.chip, .rest { display: grid; place-items: center; padding: 0; font-size: 60cqi; font-weight: 700; line-height: 1 }
.chip { border-radius: 50% }
.rest { color: var(--faint-ink) }

/* The tune's notes are outlines, for the groove's to fill in. */
.wanted .chip { background: none; color: var(--note); box-shadow: inset 0 0 0 1.5px var(--note) }
.played .chip { background: var(--note); color: var(--on-note) }
