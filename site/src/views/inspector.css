.inspector { display: grid; grid-template-columns: minmax(0, 1fr); gap: 10px }

header {
  display: flex;
  align-items: center;
  justify-content: space-between;
  color: var(--muted-foreground);
}

h2 { display: flex; align-items: center; gap: 8px; min-height: 2.5em; line-height: 1.25 }
h3 { margin: 2px 0 0; font-size: 0.95rem }
p, dl, dd { margin: 0 }
.shown-in { color: var(--muted-foreground); overflow-wrap: anywhere }
.buttons { display: flex; flex-wrap: wrap; gap: 6px }

dl {
  display: grid;
  grid-template-columns: repeat(3, 1fr);
  gap: 8px;
  padding: 9px 11px;
  border-radius: 8px;
  background: var(--card);
}

dl div { display: block }
dt { color: var(--muted-foreground); font-size: 0.78rem }
dd { font-weight: 600 }

.trial {
  display: grid;
  gap: 3px;
  padding-top: 8px;
  border-top: 1px solid var(--border);
  font-size: 0.88rem;
  line-height: 1.35;
  overflow-wrap: anywhere;
}

.check { display: grid; grid-template-columns: 1.3em 1fr; color: var(--muted-foreground) }
.check small { display: block; color: var(--muted-foreground) }
.holds { color: var(--foreground) }
.holds [role="img"] { color: var(--success) }
