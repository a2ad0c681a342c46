/* The colors of the materials, and the page around the slate. */
:root {
  --font-heading: "Iowan Old Style", "Palatino Linotype", Palatino, Georgia, serif;
  --baize: #1d3a38;
  --paper: #f7efdc;
  --ink: #3b2e17;
  --crimson: #b3263e;
}

body { background: light-dark(#f6f2ea, #171513) }

.app { max-width: 82rem; margin-inline: auto; padding: 0 1.25rem 3rem }

.masthead { display: flex; flex-wrap: wrap; align-items: center; gap: 0.25rem 2rem; padding-block: 0.75rem }
.masthead h1 { margin: 0; font-size: 1.45rem }
