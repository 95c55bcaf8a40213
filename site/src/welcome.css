main { display: grid; grid-template-columns: repeat(auto-fit, minmax(min(24rem, 100%), 1fr)); min-height: 100dvh }
main > div { display: grid; align-content: center; gap: 1rem; padding: clamp(1.25rem, 6vw, 5rem) }

svg { width: min(100%, 45vh) }
path { fill: none; stroke: #bfe0ff; stroke-width: 2; stroke-linecap: round }
.partner { stroke: var(--gold) }
h1 { margin: 0; font-size: clamp(1.8rem, 4.5vw, 3.6rem); line-height: 1.08; color: inherit }
p { margin: 0; max-width: 28rem; font-size: 1.15em }
