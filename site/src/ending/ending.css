.ending { display: grid; grid-template-columns: minmax(0, 1fr); gap: 0.8rem }
header { display: flex; flex-wrap: wrap; align-items: center; gap: 0.5rem; padding-top: 0.6rem }
hgroup { flex: 1 1 22rem }
h2 { outline: none; font: 700 clamp(1.5rem, 4vw, 2.2rem) / 1.15 var(--font-heading); scroll-margin-top: 100vh }
hgroup p { color: var(--muted-foreground) }
