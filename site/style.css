@import "stet/look";

@palette { color: #e2b069; gray: warm }

:root {
  --font-heading: "Iowan Old Style", "Palatino Linotype", Palatino, Georgia, "Liberation Serif", serif;
  --brass: #e9bf7c;
  --ink: #f5e9d6;
  --faint-ink: #b9a68c;
  --line: rgb(233 191 124 / 0.2);
  --right: #8fdca8;
  --wrong: #ff8272;
  --picked: #7ff3ea;
  --on-note: #1b1008;
}

html, body { background: #120c09 }
h1, h2, h3 { font-family: var(--font-heading) }

/* Each note has its own enamel, and carries its letter too. */
.note-c { --note: #ff7d6e }
.note-d { --note: #fff1d6 }
.note-e { --note: #ffd83d }
.note-f { --note: #6fdc8c }
.note-g { --note: #62c8ff }
.note-a { --note: #c9a2ff }
.note-hidden { --note: var(--brass) }
