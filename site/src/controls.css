.tools { display: flex; justify-content: space-between }
.tools button { flex: 1; gap: 0.35rem; padding-inline: 0.25rem }

@media (max-width: 30rem) {
  .tools button { gap: 0.2rem; font-size: 0.85rem }
}

.restore { align-self: center; border-radius: 2rem; padding-inline: 1rem }

.transport { display: flex; gap: 0.6rem }
.transport button { flex: 1; min-height: 2.9rem; border-radius: 2rem; font-size: 1.05rem }
.transport .bending { border-color: var(--picked); color: var(--picked) }

.steering { display: none; gap: 0.4rem }
.steer { flex: 1; padding-inline: 0.25rem; touch-action: manipulation }

@media (pointer: coarse) {
  .steering { display: flex }
}
