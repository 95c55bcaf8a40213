/* These are pressed with a gloved hand. */
.marks { display: flex; gap: 0.5rem }
.marks > button { min-height: 3rem; padding-inline: 1.1rem; font-size: 1.05em }
.marks > button:not(.primary) { background: var(--card); box-shadow: inset 0 0 0 1px var(--input) }

@media (max-width: 40rem) {
  .marks { order: 1; flex-basis: 100% }
  .marks > button { flex: 1 }
}
