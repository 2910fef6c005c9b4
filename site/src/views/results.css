.choices { padding: 8px 14px 0 }
.panel { display: flex; flex: 1 1 auto; flex-direction: column; min-height: 0; padding: 0 }

.sheet {
  position: relative;
  min-height: 0;
  padding: 12px 14px;
  overflow-y: auto;
  scrollbar-width: thin;
}

ol { display: grid; gap: 8px; margin: 0; padding: 0; list-style: none }
p { margin: 0 }

.entry {
  display: grid;
  gap: 5px;
  margin: 0;
  padding: 9px 10px;
  border-left: 3px solid var(--tone);
  border-radius: 6px;
  background: var(--card);
}

.current { background: var(--muted); box-shadow: inset 0 0 0 1px var(--tone) }
.preface { margin-bottom: 10px }
.actions { display: flex; flex-wrap: wrap; gap: 6px }
.ball:hover .headline { text-decoration: underline }
.cut { border-left-style: dotted }

.times {
  display: flex;
  flex-wrap: wrap;
  gap: 0 6px;
  color: var(--muted-foreground);
  font-size: 0.78rem;
}

.times b { color: var(--foreground) }
.times .end { margin-left: auto }

.ball { display: flex; align-items: center; gap: 7px; width: 100%; text-align: left }
.why + .ball { margin-top: 7px }
.headline { flex: 1; font-weight: 550; line-height: 1.25 }
.ball small { color: var(--muted-foreground); font-size: 0.78rem; white-space: nowrap }

.why, .held {
  color: var(--muted-foreground);
  font-size: 0.82rem;
  line-height: 1.35;
  overflow-wrap: anywhere;
}
