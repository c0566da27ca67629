.page {
  min-height: 100dvh;
  padding: 0 max(1.5rem, 50% - 48rem) 1rem;
  background: radial-gradient(ellipse at 34% 45%, #33221a, #120c09 75%);
  color: var(--ink);
}

main {
  display: grid;
  grid-template: "stage title" auto "stage panel" 1fr / minmax(0, 1fr) clamp(21rem, 36%, 30rem);
  gap: 0.9rem 2.5rem;
}

.stage { grid-area: stage; justify-self: center; width: min(100%, max(100dvh - 5rem, 20rem)) }

.panel { grid-area: panel; display: flex; flex-direction: column; gap: 0.8rem }

hgroup { grid-area: title; margin: clamp(0rem, 25dvh - 8.5rem, 8rem) 0 0 }
hgroup p { margin: 0; color: var(--faint-ink); font-size: 0.8rem; letter-spacing: 0.14em; text-transform: uppercase }
h2 { margin: 0; font-size: 2.1rem; font-weight: 500; line-height: 1.15 }

@media (max-width: 40rem), (orientation: portrait) {
  .page { padding-inline: 0.75rem }
  hgroup { display: flex; flex-flow: row-reverse wrap; align-items: baseline; justify-content: space-between; margin: 0 }
  hgroup p { font-size: 0.7rem }
  h2 { font-size: 1.3rem }
  main { grid-template: "title" "stage" "panel" / minmax(0, 1fr); gap: 0.5rem }
  .panel { gap: 0.5rem }
  .stage { width: min(100%, max(100dvh - 9rem, 18rem)) }
}
