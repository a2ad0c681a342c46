/* Small cells, and the assignment and the chart that are made of them. */
.braille { display: block; width: 1.15rem; overflow: visible }
.braille circle { fill: currentColor; opacity: 0.35 }
.braille .raised { opacity: 1 }

.letters { display: flex; flex-wrap: wrap; gap: 0.7rem 1.6rem; margin: 0; padding: 0; list-style: none }
.letters li { display: grid; justify-items: center; align-content: space-between; gap: 0.15rem; margin: 0 }
.letters span { display: flex; gap: 0.3rem }
.letters li:has(small) { grid-template-columns: auto auto; place-items: center; column-gap: 0.5rem }
.letters small { grid-area: 2 / 2; color: var(--muted-foreground) }
.letters li:has(small) span { grid-area: 2 / 1 }

.chart { grid-column: 1 / -1; display: grid; gap: 0.5rem }

.brief { display: grid; gap: 0.6rem }
.brief p { font-size: 0.8rem }
.brief .segmented { display: flex; width: 100% }
.brief .segmented button { flex: auto }

.label-lines { margin: 0; padding: 0.4rem 0; border-radius: 8px; background: var(--paper); color: var(--ink); counter-reset: line }
.label-lines > li {
  display: flex;
  align-items: center;
  gap: 0.7rem;
  margin: 0;
  padding: 0.15rem 0.6rem;
  border-inline-start: 3px solid transparent;
  font: 1.45rem/1.3 var(--font-heading);
}
.label-lines > li::before { counter-increment: line; content: counter(line); font: 0.75rem var(--font-sans); color: #6f5f40 }
.label-lines > [aria-current="true"] { border-color: var(--crimson); background: #eee1c0 }

/* A long line's cells shrink, since one that wrapped would look like two lines. */
.label-lines .letters { flex: 1; flex-wrap: nowrap; gap: 0; min-width: 0; padding-bottom: 0.2rem; font-size: 0.95rem; line-height: 1.1 }
.label-lines .letters li { flex: 0 1 auto; min-width: 0; grid-template-columns: minmax(0, 1fr) }
.label-lines .letters span { gap: 0; width: 100% }
.label-lines .braille { width: 1.5rem; min-width: 0; padding-inline: 0.2rem; height: 1.25rem }
