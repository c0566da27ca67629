.leaf { width: 52rem; max-width: calc(100vw - 1.5rem); border: 1px solid var(--line); background: #1d140e; color: var(--ink) }

header { display: flex; align-items: center; justify-content: space-between }
h2 { margin: 0; color: var(--brass); font-size: 1.6rem; font-style: italic; font-weight: 500 }
.body { display: grid; gap: 0.7rem; margin: 0 }
