/* It keeps room for its longest message, so that the buttons below it stay put. */
.status-line { display: flex; align-items: center; gap: 0.75rem; min-height: 4.3rem }
.status-line button { flex: none }

.advice { flex: 1; margin: 0; font-size: 1.02rem; line-height: 1.4 }
.refused { color: #ffc4a3 }
.won { color: var(--brass); font: italic 1.3rem / 1.2 var(--font-heading) }

nav { flex: none; display: grid; gap: 0.25rem }
nav a { min-width: 7rem; min-height: 2rem }
