/* The colors of the materials, and the page around the slate. */
:root {
  --font-heading: "Iowan Old Style", "Palatino Linotype", Palatino, Georgia, serif;
  --baize: #1d3a38;
  --paper: #f7efdc;
  --ink: #3b2e17;
  --crimson: #b3263e;
}

html, body { background: light-dark(#f6f2ea, #171513) }

.app { max-width: 82rem; margin-inline: auto; padding: 0 1.25rem 3rem }

.masthead { display: flex; flex-wrap: wrap; align-items: center; gap: 0.25rem 2rem; padding-block: 0.75rem }
.masthead h1 { margin: 0; font-size: 1.45rem }
.masthead > button { margin-inline-start: auto }
.masthead [role="tablist"] { margin: 0; border: 0; box-shadow: none }

[role="tabpanel"] { margin: 0; padding: 0 }

.practice { display: grid; grid-template-columns: minmax(0, 1fr) 21.5rem; gap: 1.25rem }
.practice > aside { display: grid; align-content: start; gap: 0.85rem; min-width: 0 }

.panel { padding: 1rem 1.1rem; border: 1px solid var(--border); border-radius: 14px; background: var(--card); min-width: 0 }
.panel :is(h2, h3, p) { margin: 0 }

.eyebrow { font: 600 0.8rem var(--font-sans); color: var(--muted-foreground) }

dialog.help { width: min(50rem, 100% - 2rem); max-width: none }
.key-lists { display: grid; grid-template-columns: repeat(auto-fit, minmax(13rem, 1fr)); gap: 1rem 2rem; align-items: start }

@media (max-width: 62rem) {
  .app { padding-inline: 0.6rem }
  .practice { grid-template-columns: minmax(0, 1fr); gap: 0.75rem }
  .practice > aside { grid-template-columns: repeat(auto-fit, minmax(18rem, 1fr)); align-items: start }
  .close-up { order: -1 }
}
