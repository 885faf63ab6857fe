@import "stet/look";

@palette { color: #1d6480; gray: warm }

:root {
  --radius: 0.7rem;
  --font-heading: "Iowan Old Style", "Palatino Linotype", Palatino, Georgia, "Liberation Serif", serif;
  --paper: light-dark(#f5f0e4, #14191d);
}

:root, body { background: var(--paper) }
