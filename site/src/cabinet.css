p { margin: 0 }
section { padding-top: 0.7rem; border-top: 1px solid var(--line) }
h3 { margin: 0 0 0.3rem; font-size: 1.2rem; font-weight: 500 }
small { margin-left: 0.7rem; color: var(--faint-ink); font: 0.8rem var(--font-sans); letter-spacing: 0 }

ul { display: grid; grid-template-columns: repeat(6, minmax(0, 1fr)); gap: 0.25rem; margin: 0; padding: 0; list-style: none }
li { display: grid; margin: 0 }

a {
  position: relative;
  display: grid;
  justify-items: center;
  align-content: start;
  gap: 0.3rem;
  padding: 0.4rem 0.15rem;
  border-radius: 0.6rem;
  color: var(--faint-ink);
  font-size: 0.75rem;
  line-height: 1.2;
  text-align: center;
  text-decoration: none;
}

a:hover { background: var(--line) }
a[aria-current] { box-shadow: inset 0 0 0 1px var(--brass) }
b, .solved { color: var(--ink) }

a > svg { width: 4.25rem }
path { fill: none; stroke: var(--brass); stroke-width: 20; stroke-linejoin: round }
.blank { fill: #4b311a; stroke: #74491f; stroke-width: 16 }
.hub { fill: #1a100a }
.solved .blank { fill: #d9a760; stroke: #ffe0a0 }
.solved path { stroke: #241204 }

.star { position: absolute; top: 0.2rem; left: calc(50% + 1.4rem); color: #ffd24a }
.star :global(svg) { fill: currentColor; filter: drop-shadow(0 0 2px black) }

@media (max-width: 40rem) {
  ul { grid-template-columns: repeat(3, minmax(0, 1fr)) }
}
