.words { display: flex; flex-wrap: wrap; align-items: center; gap: 6px }
select { width: auto; max-width: 100%; field-sizing: content; text-overflow: ellipsis }
input { width: 4.6em }
input:has(+ .refusal) { border-color: var(--destructive); outline-color: var(--destructive) }

/* A refusal can appear in the middle of a click, so it has a line kept for it and moves nothing. */
.clause:has(input) { padding-bottom: 1.9em }
.refusal { position: absolute; bottom: 3px; left: 10px }

.clause {
  position: relative;
  padding: 3px 4px 10px 10px;
  border: 1px solid var(--border);
  border-radius: 8px;
  background: var(--card);
}

header { display: flex; align-items: center; gap: 8px; margin-bottom: 2px; font-size: 0.8rem }
header b { color: var(--tone) }
.matches { flex: 1; color: var(--muted-foreground) }

.kind { display: grid; padding-block: 3px; text-align: left; line-height: 1.25 }
.kind small { color: var(--muted-foreground) }
