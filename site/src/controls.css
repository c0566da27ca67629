.tools { display: flex; justify-content: space-between }
.tools button { flex: 1; gap: 0.35rem; padding-inline: 0.25rem }
