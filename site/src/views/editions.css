.editions { display: flex; flex-wrap: wrap; align-items: center; gap: 4px 10px; margin-top: -6px }

/* The tabs wrap, so that every edition stays in view. */
.choices { flex: 1 1 auto; flex-wrap: wrap; row-gap: 0; min-width: 0 }
.edition-name { white-space: normal; overflow-wrap: anywhere }
small { flex: none; color: var(--muted-foreground) }

.open-edition { display: flex; flex: 1 0 auto; flex-direction: column; gap: 12px; padding: 0 }
.tools { display: flex; margin-left: auto }
form { margin-top: 12px }
.refusal { margin: 0; overflow-wrap: anywhere }
