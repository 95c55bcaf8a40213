.next { display: grid; grid-template-columns: repeat(auto-fit, minmax(min(17rem, 100%), 1fr)); align-items: center; gap: 1.5rem 3rem; padding: clamp(1.25rem, 4vw, 2.25rem); border-radius: 1.5rem; overflow-wrap: anywhere }
.about { display: grid; justify-items: start; gap: 0.35rem }
.about > * { margin: 0 }
.about > h2 { font-size: 2rem; line-height: 1.25; color: inherit }
.about > .row { margin-top: 0.9rem }
.fullness { opacity: 0.85 }

.next ol { margin: 0; padding: 0.3rem 1.1rem; list-style: none; border-radius: 1rem; background: #0a1c3f66 }
.next li { display: flex; gap: 1rem; margin: 0; padding-block: 0.6rem }
.next li + li { border-top: 1px solid #fff3 }
.next li span { font-variant-numeric: tabular-nums; white-space: nowrap; opacity: 0.85 }

.later a { font-weight: 600 }
