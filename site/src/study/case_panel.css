.case { outline: none }
button, .lists p { padding-block: 0.55rem }
button { display: grid; grid-template-columns: minmax(0, 1fr) auto; align-items: center; gap: 0.5rem; width: 100%; text-align: start }
button:hover { background: var(--paper) }
