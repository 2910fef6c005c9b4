button[aria-pressed="true"] { background: var(--primary); color: var(--primary-foreground) }
