.turns { container-type: inline-size; margin: 0; padding: 0; list-style: none }

.turns > li { display: flex; flex-wrap: wrap; align-items: center; gap: 0.5rem 0.75rem; margin: 0; padding: 0.6rem 0.75rem }
.turns > li + li { border-top: 1px solid var(--border) }
.turns > .mine { box-shadow: inset 3px 0 var(--gold) }
.two-lines { flex: 1 }
.name { display: flex; flex-wrap: wrap; align-items: center; gap: 0.15rem 0.4rem }

.when { min-width: 4.2rem; font-weight: 600; font-variant-numeric: tabular-nums; white-space: nowrap; color: var(--primary-text) }
.below .when, .below strong, .done .when { color: var(--muted-foreground) }
.done .when { font-weight: normal }

.turns > .front { padding-block: 1.1rem; border-radius: var(--radius); background: var(--selected) }
.turns > .front + li { border-top: 0 }
.front .badge:not(.you) { background: var(--card) }
.front strong { font-size: 1.35em }
.hint { font-size: 0.87em; color: var(--muted-foreground) }

/* This is drawn like the red line across a rink. */
.turns > .line, .turns > .line + li { border-top: 0 }
.turns > .line { padding-inline: 0; color: var(--destructive); font-weight: 650 }
.line::before, .line::after { content: ""; flex: 1; border-top: 4px solid; border-radius: 2px }
.under-line { max-width: none; margin: 0.5rem 0 0; text-align: center; font-size: 0.87em; color: var(--muted-foreground) }
.order { max-width: none; font-size: 0.87em; color: var(--muted-foreground) }
