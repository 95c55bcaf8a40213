.my-turns { display: grid; grid-template-columns: repeat(auto-fit, minmax(10rem, 1fr)); gap: 0.75rem; margin: 0 0 1.25rem; padding: 0; list-style: none }
li { display: grid; align-content: start; padding: 0.9rem 1.1rem; border-radius: var(--radius); overflow-wrap: anywhere }
li:not(.ice) { border: 1.5px dashed var(--input); color: var(--muted-foreground) }
strong { font-size: clamp(1.25rem, 4vw, 1.9rem); line-height: 1.3; font-variant-numeric: tabular-nums }
small { color: inherit }
