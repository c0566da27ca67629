/* It keeps room for its longest message, so that the buttons below it stay put. */
.advice { min-height: 4.2em; margin: 0; font-size: 1.02rem; line-height: 1.4 }
.refused { color: var(--wrong) }
