header { display: flex; align-items: center; gap: 0.25rem; height: 3.75rem }
h1 { margin: 0 auto 0 0; color: var(--brass); font-size: 1.35rem; font-style: italic; font-weight: 500 }

@media (max-width: 52rem) {
  header { gap: 0; height: 3rem }
  h1 { font-size: 1.15rem }
  span { display: none }
}
