/* The desk, the sheet and the guide. These keep their colors in dark mode. */
.workbench { display: grid; align-content: start; min-width: 0 }

#slate {
  padding: 1.1rem 0.9rem 0.6rem;
  border-radius: 14px 14px 0 0;
  background: radial-gradient(120% 100% at 30% 0, #2f5753, var(--baize));
  perspective: 2600px;
  overflow: clip;
  user-select: none;
  touch-action: manipulation;
}
#slate:focus-visible { outline-color: transparent }
#slate:focus-visible .stock { stroke: #6fa9a0; stroke-width: 3 }
#slate svg { display: block; width: 100%; overflow: visible }
#slate text { text-anchor: middle; pointer-events: none }

#narration {
  margin: 0;
  min-height: calc(2lh + 0.6rem);
  padding: 0 1.5rem 0.6rem;
  align-content: center;
  border-radius: 0 0 14px 14px;
  background: var(--baize);
  color: #f3ead2;
  text-align: center;
}

.hint { color: #e9cd85 }

.toolbar { margin-top: 0.75rem }

/* In a short window the sheet shrinks, to keep its buttons in view. */
.sheet {
  position: relative;
  max-width: max(42rem, (100dvh - 13rem) * 1.75);
  margin-inline: auto;
  transform-style: preserve-3d;
  transition: transform 0.8s ease-in-out;
}
.sheet.face-up { transform: rotateY(-180deg) }
.sheet > div { backface-visibility: hidden }
.back { container-type: inline-size; position: relative; perspective: 2600px }
.front { position: absolute; inset: 0; transform: rotateY(180deg) }
.face-up .back, .front { pointer-events: none }

.stock { fill: var(--paper); filter: drop-shadow(0 3px 4px #0007) }
.back .stock { fill: #efe5cd }
.back .dot { fill: url(#dent); transform-box: fill-box; transform-origin: center; animation: press 0.16s ease-out }
.front .dot { fill: url(#bump); filter: drop-shadow(1.5px 2px 1px #4a391c99) }

.welcome { position: absolute; inset: 38% 8% 4%; display: grid; place-content: center; gap: 0.5em; color: #65532f; text-align: center }
.welcome p { margin: 0; font: italic max(0.8rem, 2.1cqw)/1.3 var(--font-heading) }
.welcome p:first-child { font-size: max(1.05rem, 3.6cqw); font-style: normal }

.guide { position: absolute; inset-inline: 0; transform-style: preserve-3d; transition: top 0.45s ease-in-out }
.guide svg { transform-origin: 1% 50%; animation: swing 0.6s ease-in-out }
.plate { fill: url(#brass); stroke: #7d5f1f; filter: drop-shadow(1px 2px 1.5px #0008) }
.hinge { fill: #b8903d; stroke: #6b5018 }
.pin { fill: #7d5f1f; stroke: #f6e4ae }
.engraving { fill: #4d390d; font-size: 16px; font-weight: 600 }
.prompt { fill: #33250a; font-size: 17px; font-weight: 700 }
.ring { fill: none; stroke: #2f5753; stroke-width: 1.5; pointer-events: none }
.caption { fill: #27477a; font: italic 700 19px var(--font-heading) }
.window, .notch { fill: transparent }
.notch { cursor: pointer }
.notch:hover { fill: #b3263e40 }
.stylus { fill: none; stroke: var(--crimson); stroke-width: 3.5; stroke-linejoin: round; pointer-events: none }

@keyframes press { from { transform: scale(0.2) } }
@keyframes swing { 45% { transform: rotateY(-24deg) } }

@media (max-width: 44rem) {
  #slate { padding: 0.6rem 0.3rem 0.3rem }
  .notch { pointer-events: none }
  .prompt, .caption { font-size: 24px }

  /* A longer message mustn't move the buttons from under a finger. */
  #narration { height: calc(3lh + 0.8rem); padding: 0.3rem 0.6rem 0.5rem; font-size: 0.8rem }
  .debriefing #narration { height: auto }
}

@media (prefers-reduced-motion: reduce) {
  .sheet, .guide, .guide svg, .back .dot { transition: none; animation: none }
}
