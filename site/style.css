@import "stet/look";

@palette { color: #1d6480; gray: warm }

/* Blue always means a watched day, and amber a forced one. */
:root {
  --radius: 0.7rem;
  --font-heading: "Iowan Old Style", "Palatino Linotype", Palatino, Georgia, "Liberation Serif", serif;
  --paper: #f5f0e4;
  --note: #fffae3;
  --note-edge: #e6d9ac;
  --watched: #1d6480;
  --watched-wash: #e9f2f5;
  --forced: #935400;
  --forced-wash: #fdefd2;
  --right: #27753f;
  --wrong: #b93a26;
  --rain: #3b7fc4;
  --mowing: #4b8f35;
  --worms: #d05a78;
  --boats: #12908c;
  --van: #7d52ab;
  --gulls: #2b3440;
}

@media screen and (prefers-color-scheme: dark) {
  :root {
    --paper: #0f0d0b;
    --note: #26241b;
    --note-edge: #4a4430;
    --watched: #8cc6de;
    --watched-wash: #1b2b33;
    --forced: #f2bb62;
    --forced-wash: #3a2c14;
    --right: #7ed09a;
    --wrong: #ff9582;
    --rain: #6fb0f0;
    --mowing: #84c76c;
    --worms: #f093aa;
    --boats: #4cc9c3;
    --van: #b998e0;
    --gulls: #e8edf2;
  }
}

:root, body { background: var(--paper) }

/* In a tall window, a line of the case can bring a scrollbar, which mustn't shift the page. */
@media (height > 60rem) {
  :root { scrollbar-gutter: stable }
}

.tint-rain { --tint: var(--rain) }
.tint-mowing { --tint: var(--mowing) }
.tint-worms { --tint: var(--worms) }
.tint-boats { --tint: var(--boats) }
.tint-van { --tint: var(--van) }
.tint-gulls { --tint: var(--gulls) }

.factor-icon { flex: none; color: var(--tint) }
.factor-name { display: inline-flex; align-items: center; gap: 0.4em }

.panel {
  display: flex;
  flex-direction: column;
  gap: 0.6rem;
  padding: 0.8rem clamp(0.6rem, 2vw, 1.1rem) 1rem;
  border: 1px solid var(--border);
  border-radius: var(--radius);
  background: var(--card);
}

.panel > header { display: flex; flex-wrap: wrap; align-items: baseline; gap: 0.1rem 0.8rem }
.panel > header h2 { margin: 0; font: 700 1.25rem var(--font-heading) }
.panel > header p { color: var(--muted-foreground); font-size: 0.85rem }

/* Two lists of findings, side by side if there's room, in the player's case and in the ending. */
.lists { display: grid; grid-template-columns: repeat(auto-fit, minmax(min(20rem, 100%), 1fr)); gap: 0.8rem 1.5rem }
.lists h3 { margin: 0 0 0.35rem; font: 700 0.9rem var(--font-sans) }
.lists h3 small { display: block; color: var(--muted-foreground); font-size: 0.8rem; font-weight: 400 }
.lists ul { margin: 0; padding: 0; list-style: none }
.lists :is(li, p) { margin: 0; border-top: 1px solid var(--border); font-size: 0.88rem }
