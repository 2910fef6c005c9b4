header { display: flex; align-items: center; justify-content: space-between }

.rule { position: relative; display: flex; flex: 1; min-width: 0; padding-block: 2px }

.body {
  display: grid;
  flex: 1;
  justify-content: start;
  gap: 2px;
  min-width: 0;
  text-align: left;
  overflow-wrap: anywhere;
}

.title { padding-right: 40px; color: var(--tone) }
.sentence { font-size: 0.9rem; font-weight: 400; line-height: 1.3 }

.summary {
  display: flex;
  align-items: center;
  gap: 7px;
  color: var(--muted-foreground);
  font-size: 0.8rem;
  font-weight: 400;
}

.meter {
  display: flex;
  flex: none;
  width: 36px;
  height: 5px;
  overflow: hidden;
  border-radius: 3px;
  background: var(--accent);
}

.meter span { background: var(--tone); transition: width 0.2s }
input { position: absolute; top: 3px; right: 0 }
.off .title, .off .sentence { color: var(--muted-foreground) }
