main { display: grid; grid-template-columns: repeat(auto-fit, minmax(min(24rem, 100%), 1fr)); align-items: center; align-content: center; gap: 5vmin; min-height: 100dvh; padding: 7vmin; font-size: max(1.25rem, 2.3vw); overflow-wrap: anywhere }
main > a { position: absolute; inset: 0.5rem 0.5rem auto auto; padding: 0.75rem; color: inherit }

.front { display: grid; gap: 0.6em }
p { margin: 0; font-size: 0.7em; opacity: 0.85 }
h1 { margin: 0; font-size: 2.7em; line-height: 1.05; color: inherit }
h2 { margin: 0; font-size: 1em; font-weight: normal; color: #bfe0ff }

ol { margin: 0; padding: 0.4em 1em; list-style: none; border-radius: 1em; background: #0a1c3f80 }
li { display: flex; gap: 0.8em; margin: 0; padding-block: 0.5em; line-height: 1.25 }
li + li { border-top: 1px solid #fff3 }
li span { white-space: nowrap; font-variant-numeric: tabular-nums; color: #bfe0ff }
.line { font-size: 0.8em }
li + .line { border-top: 0.2em solid #ff5a5f }
