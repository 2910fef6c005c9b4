header {
  grid-area: top;
  display: flex;
  flex-wrap: wrap;
  align-items: center;
  justify-content: space-between;
  gap: 8px 20px;
  padding: 8px 14px;
  border-bottom: 1px solid var(--border);
  background: var(--card);
}

h1, p { margin: 0 }
h1 { font-size: 1.25rem; line-height: 1.1; letter-spacing: -0.01em }
hgroup p { color: var(--muted-foreground); font-size: 0.8rem }
.name { display: flex; align-items: center; gap: 8px }
.tools { display: flex; align-items: center; gap: 4px }
.stumps { fill: none; stroke: #ffa62b; stroke-width: 3; stroke-linecap: round }

/* The scoreboard keeps its width, so that the buttons beside it stay under the pointer. */
.fixture {
  display: flex;
  align-items: center;
  justify-content: space-between;
  gap: 8px;
  flex: 1 1 31rem;
  max-width: 38rem;
}

.scoreboard { display: grid; grid-template-columns: auto auto; gap: 0 22px; justify-items: center }
.side { padding-left: 8px; border-left: 3px solid var(--kit); line-height: 1.25 }
.side b { font-size: 1.1rem }
.side small, .outcome { color: var(--muted-foreground) }
.outcome { grid-column: 1 / -1; font-size: 0.8rem }

@media (max-width: 1120px) {
  .fixture { order: 3; flex-basis: 100%; max-width: none }
}

@media (max-width: 700px) {
  hgroup p { display: none }
  .scoreboard { gap: 2px 12px }
  .side span { display: block; font-size: 0.8rem }
}
