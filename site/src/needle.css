.needle { filter: drop-shadow(4px 6px 3px rgb(0 0 0 / 0.55)) }
.arm { stroke: #dfe3e6; stroke-width: 7; stroke-linecap: round }
.mount { fill: #8c959b; stroke: #dfe3e6; stroke-width: 4 }
.stylus { fill: white; stroke: #4a5156; stroke-width: 2; stroke-linejoin: round }

.ripple { fill: var(--note); fill-opacity: 0.35; stroke: var(--note); stroke-width: 2; opacity: 0; animation: ripple 0.9s ease-out }

@keyframes ripple {
  from { opacity: 1 }
  to { scale: 3.6 }
}
