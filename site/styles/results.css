/* The debrief, and its marks on the sheet. */
[data-verdict] { --tone: light-dark(#b3263e, #ff8fa0) }
[data-verdict="right"] { --tone: light-dark(#21713f, #7ad69b) }
[data-verdict="mirrored"], [data-verdict="backward"] { --tone: light-dark(#7a35b8, #cfa3f7) }
[data-verdict="slipped"] { --tone: light-dark(#1560b0, #8cc0fa) }
[data-verdict="skipped"] { --tone: light-dark(#9a5200, #f5b661) }

.mark { color-scheme: light; fill: none; stroke: var(--tone); stroke-width: 2.5; stroke-linecap: round }
.margin-mark { color-scheme: light; fill: var(--tone); font-size: 26px }
rect.mark[data-verdict="skipped"] { stroke-dasharray: 5 6 }

.results { display: grid; align-content: start; align-self: start; gap: 0.9rem }
.results header { display: flex; flex-wrap: wrap; justify-content: space-between; align-items: center; gap: 0.2rem 1rem }
.results h2 { font: 700 1.9rem/1.15 var(--font-heading) }
.results.clean h2 { color: light-dark(#21713f, #7ad69b) }
.results article { display: grid; gap: 0.45rem; padding-top: 0.8rem; border-top: 1px solid var(--border) }

.tally { display: grid; grid-template-columns: repeat(auto-fill, minmax(7.3rem, 1fr)); gap: 0.5rem; margin: 0 }
.tally > div {
  display: flex;
  flex-direction: column-reverse;
  padding: 0.4rem 0.65rem;
  border-radius: 8px;
  background: color-mix(in srgb, var(--tone) 10%, transparent);
}
.tally .zero { --tone: var(--muted-foreground) }
.tally dt { color: var(--tone); font-size: 0.8rem }
.tally dd { margin: 0; color: var(--tone); font-size: 1.4rem; font-weight: 700; line-height: 1.2 }

.alignment { display: flex; flex-wrap: wrap; gap: 0.4rem 2px }
.alignment > div {
  display: grid;
  grid-template-rows: 1.3rem 2.1rem 2.1rem 1.2rem;
  place-items: center;
  flex: 1 1 1rem;
  max-width: 1.8rem;
  border-radius: 6px;
  background: color-mix(in srgb, var(--tone) 12%, transparent);
}
.alignment > [data-verdict="right"] { background: none }
.alignment .legend { justify-items: start; flex: 0 0 2.4rem; max-width: none; color: var(--muted-foreground); font-size: 0.75rem }
.alignment .found { display: grid; place-items: center; place-self: stretch; border-top: 1px solid var(--border) }
.alignment .braille { width: min(1rem, 3.4vw) }
.alignment i { color: var(--tone); font-style: normal; font-size: 0.8rem }
.alignment .wrong { opacity: 1; fill: none; stroke: var(--tone); stroke-width: 1.2 }
.alignment .wrong.raised { fill: var(--tone) }

.reading, .hint { white-space: pre-wrap }

.findings { margin: 0; padding: 0; list-style: none }
.findings b { color: var(--tone) }

@media (min-width: 62.01rem) {
  .practice.debriefing { grid-template-columns: minmax(0, 1fr) 35rem }
  .debriefing .workbench { position: sticky; top: 0.75rem; align-self: start }
}

@media (prefers-reduced-motion: no-preference) {
  .practice { transition: grid-template-columns 0.5s ease-in-out }
  .results { animation: appear 0.8s }
}

@keyframes appear { 0%, 55% { opacity: 0 } }
