.length { display: flex; flex-wrap: wrap; align-items: center; gap: 4px 14px }
label { display: flex; flex: 1 1 240px; align-items: center; gap: 12px; white-space: nowrap }
.slider { flex: 1; min-width: 0 }
.used { min-width: 11.5em; margin: 0; color: var(--muted-foreground); text-align: right }
.used b { color: var(--foreground); font-size: 1.1rem }
.fill { flex: none; gap: 8px }
.padding-limit { display: flex; flex-basis: 100%; flex-wrap: wrap; align-items: center; gap: 0 8px }
.padding-limit label { flex: 1 1 200px; min-width: 0; max-width: 280px }
.padding-limit b { min-width: 1.8em; text-align: right }
.unfilled { margin: 0 0 0 auto }

@media (max-width: 700px) {
  .used { text-align: left }
}
