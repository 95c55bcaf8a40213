svg { display: block; width: 100%; height: 1.25rem; border-radius: 1rem; background: var(--secondary) }
.gone { fill: var(--input) }
.block { fill: var(--chart-1); stroke: var(--background); stroke-width: 2px; vector-effect: non-scaling-stroke }
.block.later { fill-opacity: 0.5 }
.block.mine { fill: var(--gold); fill-opacity: 1 }

.totals { display: flex; flex-wrap: wrap; gap: 0.25rem 1.6rem; margin: 0 }
.totals > div { display: flex; column-gap: 0.4rem; align-items: baseline }
dt { color: var(--muted-foreground); font-size: 0.87em }
dd { margin: 0; font-weight: 600; font-variant-numeric: tabular-nums }

@media (max-width: 40rem) {
  .totals { justify-content: space-between; column-gap: 0.5rem }
  .totals > div { flex-direction: column }
}
