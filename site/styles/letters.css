/* Small cells, and the assignment and the chart that are made of them. */
.braille { display: block; width: 1.15rem; overflow: visible }
.braille circle { fill: currentColor; opacity: 0.35 }
.braille .raised { opacity: 1 }

.letters { display: flex; flex-wrap: wrap; gap: 0.7rem 1.6rem; margin: 0; padding: 0; list-style: none }
.letters li { display: grid; justify-items: center; align-content: space-between; gap: 0.15rem; margin: 0 }
.letters span { display: flex; gap: 0.3rem }

.chart { grid-column: 1 / -1; display: grid; gap: 0.5rem }

.brief { display: grid; gap: 0.6rem }
.brief p { font-size: 0.8rem }
.brief .segmented { display: flex; width: 100% }
.brief .segmented button { flex: auto }

.label-lines { margin: 0; padding: 0.4rem 0; border-radius: 8px; background: var(--paper); color: var(--ink); counter-reset: line }
.label-lines > li {
  display: flex;
  align-items: center;
  gap: 0.7rem;
  margin: 0;
  padding: 0.15rem 0.6rem;
  border-inline-start: 3px solid transparent;
  font: 1.45rem/1.3 var(--font-heading);
}
.label-lines > li::before { counter-increment: line; content: counter(line); font: 0.75rem var(--font-sans); color: #6f5f40 }
.label-lines > [aria-current="true"] { border-color: var(--crimson); background: #eee1c0 }
.label-lines .letters { gap: 0.2rem 0.7rem; padding-bottom: 0.3rem; font-size: 1rem }
.label-lines .braille { width: 0.95rem }
