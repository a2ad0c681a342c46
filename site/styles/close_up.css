/* The enlarged window, and the buttons that steer the stylus. */
.close-up { display: grid; grid-template-columns: auto 1fr; gap: 0.6rem 1rem }
.close-up > :is(h2, p) { grid-column: 1 / -1; font-size: 0.8rem }

.big-window {
  display: grid;
  grid-auto-flow: column;
  grid-template: repeat(3, 2.75rem) / repeat(2, 2.75rem);
  gap: 0.3rem;
  padding: 0.6rem 2.2rem;
  border-radius: 10px;
  background: linear-gradient(125deg, #c79f4b, #e9cd85 40%, #cfa955);
}

.big-window button {
  position: relative;
  display: grid;
  place-items: center;
  border-radius: 50%;
  background: var(--paper);
  color: var(--ink);
  font-size: 1.05rem;
  box-shadow: inset 1px 2px 3px #0006;
  touch-action: manipulation;
}
.big-window button.traced { box-shadow: inset 0 0 0 3px #2f5753 }
.big-window button:hover { background: #fff }
.big-window button.pressed { background: radial-gradient(circle at 62% 68%, #6f5b39, #2c2110); color: #fff }

.big-window kbd {
  position: absolute;
  right: calc(100% + 0.45rem);
  border-color: #7d5f1f;
  background: none;
  color: #33250a;
  font-size: 0.75rem;
}
.big-window button:nth-child(n + 4) kbd { right: auto; left: calc(100% + 0.45rem) }

.steering { display: grid; gap: 0.35rem }
.steering button { justify-content: start; height: auto; touch-action: manipulation }

@media (max-width: 44rem) {
  .big-window kbd { display: none }
}
