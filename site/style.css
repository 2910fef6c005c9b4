@import "stet/look";

@palette { color: #ffa62b; gray: cool }

/* On a screen the page is always dark, as an edit suite is. */
:root {
  --background: light-dark(#fff, #0a0f1c);
  --card: light-dark(#fff, #111829);
  --popover: light-dark(#fff, #18213a);
  --muted: light-dark(#fff, #18213a);
  --secondary: light-dark(#fff, #1f2a47);
  --accent: light-dark(#fff, #222d4d);
  --border: light-dark(#fff, #232e4a);
  --font-size: 14px;
  --radius: 8px;
}

/* Each rule has a colour, which everything that it picks is drawn in. */
.tone-0 { --tone: #ffd166 }
.tone-1 { --tone: #ff7ac6 }
.tone-2 { --tone: #5ee0a0 }
.tone-3 { --tone: #b49cff }
.tone-4 { --tone: #ff7b6b }
.tone-5 { --tone: #5cc2ff }
.tone-6 { --tone: #c6e85b }
.tone-7 { --tone: #ffa95e }
.tone-8 { --tone: #4fe0dc }
.tone-9 { --tone: #d9b99b }
.tone-pin { --tone: #f2f5fa }

.team-mariners { --kit: #38b6ff }
.team-falcons { --kit: #ff9838 }

.suite {
  display: grid;
  grid-template: auto minmax(0, 1fr) / minmax(310px, 24fr) minmax(0, 51fr) minmax(310px, 25fr);
  grid-template-areas: "top top top" "rules stage results";
  height: 100dvh;
  font-variant-numeric: tabular-nums;
}

.pane {
  position: relative;
  display: flex;
  flex-direction: column;
  gap: 12px;
  min-width: 0;
  padding: 14px;
  overflow-y: auto;
  scrollbar-width: thin;
}

.pane > * { flex: none }
.pane h2 { margin: 0; font-size: 1.05rem }
.rules-pane { grid-area: rules; border-right: 1px solid var(--border) }
.stage-pane { grid-area: stage }
.results-pane { grid-area: results; gap: 0; padding: 0; border-left: 1px solid var(--border) }

/* An edition's name may be of any length. */
.editions [role="tab"] { max-width: 100%; height: auto; text-align: left }

/* A dot's tip lies over other dots, which the pointer still has to reach. */
.suite:has(.lanes:hover) .tip { pointer-events: none }

.hint { margin: 0; color: var(--muted-foreground); font-size: 0.86rem }

@media (max-width: 1120px) {
  .suite {
    grid-template: none / repeat(2, minmax(0, 1fr));
    grid-template-areas: "top top" "stage stage" "rules results";
    height: auto;
  }

  .results-pane { max-height: 90dvh; border-left: 0 }
}

@media (max-width: 700px) {
  .suite {
    grid-template: none / minmax(0, 1fr);
    grid-template-areas: "top" "stage" "rules" "results";
  }

  .rules-pane { border-right: 0 }
}
