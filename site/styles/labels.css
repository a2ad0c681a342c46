/* The labels to choose from, and the editor for the letter table. */
.shelf { display: grid; gap: 1rem; margin-block: 1rem 2rem }
.shelf h2 { font: 700 1.6rem var(--font-heading) }

.cards { display: grid; grid-template-columns: repeat(auto-fill, minmax(17rem, 1fr)); gap: 1rem; margin: 0; padding: 0; list-style: none }
.cards > li { display: flex; flex-direction: column; gap: 0.6rem; margin: 0; overflow-wrap: anywhere }
.cards > [aria-current="true"] { border-color: var(--primary) }

.swatch {
  flex: 1;
  padding: 0.6rem 0.9rem;
  border-radius: 8px;
  background: var(--paper);
  color: var(--ink);
  font: 1.15rem/1.3 var(--font-heading);
  white-space: pre-line;
}

.table-editor { display: grid; grid-template-columns: 23rem minmax(0, 1fr); gap: 1rem; align-items: start }
.table-editor textarea { field-sizing: fixed; height: 20rem; font-size: 1.05rem }
.problems { max-height: 8rem; margin: 0; padding: 0; overflow: auto; list-style: none; overflow-wrap: anywhere }
.preview { display: grid; gap: 0.8rem; overflow-wrap: anywhere }

@media (max-width: 52rem) {
  .table-editor { grid-template-columns: minmax(0, 1fr) }
}
