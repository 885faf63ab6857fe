.page { max-width: 80rem; margin-inline: auto; padding: 0 clamp(0.6rem, 2vw, 1.5rem) 2rem }
.masthead { display: flex; flex-wrap: wrap; align-items: center; gap: 0.4rem 1rem; padding-block: 0.7rem }
h1 { margin-inline-end: auto; font-size: 1.8rem }
