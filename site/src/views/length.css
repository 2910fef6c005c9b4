.length { display: flex; flex-wrap: wrap; align-items: center; gap: 4px 14px }
label { display: flex; flex: 1 1 240px; align-items: center; gap: 12px; white-space: nowrap }
input[type="range"] { flex: 1; min-width: 0 }
.used { min-width: 11.5em; margin: 0; color: var(--muted-foreground); text-align: right }
.used b { color: var(--foreground); font-size: 1.1rem }
.fill { flex: none; gap: 8px }
.padding-limit { display: flex; flex-basis: 100%; align-items: center; gap: 8px }
.padding-limit label { flex: 0 1 280px; min-width: 0 }
.padding-limit b { min-width: 1.8em; text-align: right }

@media (max-width: 700px) {
  .used { text-align: left }
}
