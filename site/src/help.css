.halves { display: flex; flex-wrap: wrap; gap: 1rem 2.5rem }
.halves > :first-child { flex: 2 1 20rem }
.halves > :last-child { flex: 1 1 15rem }

ol { margin: 0 0 1rem; padding-left: 1.3rem }
li, p { margin: 0 0 0.6rem }
b { color: var(--brass) }
h3 { margin: 0 0 0.4rem; font-size: 1.2rem; font-weight: 500 }
