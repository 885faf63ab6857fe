.case { outline: none }
.lists { display: grid; grid-template-columns: repeat(auto-fit, minmax(min(20rem, 100%), 1fr)); gap: 0.8rem 1.5rem }

h3 { margin: 0 0 0.35rem; font: 700 0.9rem var(--font-sans) }
h3 small { display: block; color: var(--muted-foreground); font-size: 0.8rem; font-weight: 400 }

ul { margin: 0; padding: 0; list-style: none }
li, .lists p { margin: 0; border-top: 1px solid var(--border); font-size: 0.88rem }
button, .lists p { padding: 0.55rem 0.3rem }

button { display: grid; grid-template-columns: minmax(0, 1fr) auto; align-items: center; gap: 0.5rem; width: 100%; text-align: start }
button:hover { background: var(--paper) }
