.opening { fill: rgb(255 240 205 / 0.1); stroke: #fff0cd; stroke-width: 2; stroke-dasharray: 5 5 }
.opening.aimed { fill: rgb(255 240 205 / 0.22); stroke: white; stroke-width: 4; stroke-dasharray: none }

.plan { fill: none; stroke: #fff0cd; stroke-width: 4; stroke-dasharray: 1 10; stroke-linecap: round }

.halo { fill: none; stroke: white; stroke-width: 3.5; filter: drop-shadow(0 0 6px #ffd98a) }
.diamond { fill: white; stroke: #241204; stroke-width: 2.5; stroke-linejoin: round }

.picked, .gave-way { fill: none; stroke: var(--picked); filter: drop-shadow(0 0 3px black) }
.picked { stroke-width: 9 }
.gave-way { stroke-width: 6; stroke-dasharray: 0 12; stroke-linecap: round }

.pointer { fill: none; stroke: var(--right); stroke-width: 7; filter: drop-shadow(0 0 4px black) }
.pointer.astray { stroke: var(--wrong) }

@media (prefers-reduced-motion: no-preference) {
  .waiting .halo, .pointer circle { animation: beckon 1.1s ease-in-out infinite alternate }
}

@keyframes beckon { to { scale: 1.35; opacity: 0.5 } }
