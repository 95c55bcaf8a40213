.quick { display: grid; grid-template-columns: repeat(auto-fit, minmax(9rem, 1fr)); align-items: end; gap: 0.75rem }

/* The whole row takes a tap. */
.sessions label { display: flex; flex: 1; align-items: center; gap: 0.75rem; min-width: 0; min-height: 2.75rem; font-weight: normal }
.two-lines { flex: 1 }

/* These stay in reach on a long list, above a phone's bottom bar. */
.decide { position: sticky; bottom: 0; padding-block: 0.75rem; border-top: 1px solid var(--border); background: var(--background) }
@media (width <= 48rem) { .decide { bottom: calc(3.5rem + env(safe-area-inset-bottom)) } }
