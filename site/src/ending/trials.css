.chosen { display: flex; flex-wrap: wrap; align-items: center; gap: 0.15rem 0.5rem; margin: 0 }
li, .flukes p { padding-block: 0.35rem }
