/* These are pressed with a gloved hand. */
.marks { display: flex; gap: 0.5rem }
.marks > button { min-height: 3rem; padding-inline: 1.1rem; font-size: 1.05em }
.marks > button:not(.primary) { background: var(--card); box-shadow: inset 0 0 0 1px var(--input) }

/* These go by the list's width, since it may have the marked turns beside it. */
@container (max-width: 48rem) {
  .marks { order: 1; flex-basis: 100% }
  .marks > button { flex: 1 }
}

@container (max-width: 27rem) {
  .marks > button { flex-direction: column; gap: 0.2rem; height: auto; min-height: 4rem; padding-inline: 0.25rem }
}
