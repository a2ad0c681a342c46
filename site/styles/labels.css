/* The labels to choose from. */
.shelf { display: grid; gap: 1rem; margin-block: 1rem 2rem }
.shelf h2 { font: 700 1.6rem var(--font-heading) }

.cards { display: grid; grid-template-columns: repeat(auto-fill, minmax(17rem, 1fr)); gap: 1rem; margin: 0; padding: 0; list-style: none }
.cards > li { display: flex; flex-direction: column; gap: 0.6rem; margin: 0; overflow-wrap: anywhere }
.cards > [aria-current="true"] { border-color: var(--primary) }

.swatch {
  flex: 1;
  padding: 0.6rem 0.9rem;
  border-radius: 8px;
  background: var(--paper);
  color: var(--ink);
  font: 1.15rem/1.3 var(--font-heading);
  white-space: pre-line;
}
