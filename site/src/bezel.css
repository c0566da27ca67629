circle { fill: none; stroke: var(--note); stroke-width: 2.5; transition: fill 0.2s }
text { fill: var(--note); font-size: 27px; font-weight: 700; text-anchor: middle; dominant-baseline: central }

.note-rest { --note: var(--faint-ink) }
.note-rest circle { stroke-dasharray: 3 5 }

.next circle { fill: var(--note); stroke-dasharray: none; filter: drop-shadow(0 0 8px var(--note)) }
.next text { fill: var(--on-note) }
