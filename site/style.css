@import "stet/look";

/* The blue of a rink's lines. The build works out the page's other colors from it. */
@palette { color: #1d5fc4; gray: cool }

:root { --radius: 0.7rem; --font-size: 15px; --gold: #f2b632 }

/* Gold always means the reader's own pair. */
.badge.you { background: var(--gold); color: #33230a }
.ice { color: #fff; background: radial-gradient(120% 160% at 100% 0, #2478cc, transparent 65%), #102c5e }

.alert, .empty { max-width: none }
.badge { letter-spacing: normal }
.me { display: flex; align-items: center; gap: 0.5rem; color: inherit; text-decoration: none }
.recent { justify-content: start; height: auto; text-align: start; white-space: normal }
.tight { --gap: 0.4rem }
.two-fields { display: grid; grid-template-columns: repeat(auto-fit, minmax(10rem, 1fr)); gap: 1rem }
.two-lines { display: grid; gap: 0.1rem; min-width: 0; overflow-wrap: anywhere }
.two-lines > small { color: var(--muted-foreground); font-weight: normal }
td > .two-lines { padding-block: 0.3rem }

.me > .roomy-only { max-width: 9rem; overflow: hidden; white-space: nowrap; text-overflow: ellipsis }

/* On a tablet, the links need all of the top bar. */
@media (48rem < width <= 68rem) { .roomy-only { display: none } }

.sign-in { width: 100%; max-width: 24rem; margin-inline: auto }
.signed-out { visibility: hidden }
.sign-in-again { width: 26rem; border: 0; background: none; box-shadow: none }
.sign-in-again[open] { display: grid; gap: 1rem }
.sign-in-again > .row { order: -1 }
.sign-in-again::backdrop { background: var(--background) }
fieldset[name=code] { display: contents }
