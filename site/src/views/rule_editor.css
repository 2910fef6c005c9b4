.editor { display: grid; grid-template-columns: minmax(0, 1fr); gap: 10px }
header { display: flex; justify-content: space-between }
h3 { margin: 8px 0 0; font-size: 0.95rem }
p { margin: 0; overflow-wrap: anywhere }

.name { color: var(--tone); font-size: 1.1rem; font-weight: 650 }

.readback {
  display: grid;
  gap: 4px;
  padding: 9px 11px;
  border-left: 3px solid var(--tone);
  border-radius: 6px;
  background: var(--card);
}

.slider-row {
  display: grid;
  grid-template-columns: 4.2em minmax(0, 1fr) 2.8em;
  align-items: center;
  gap: 8px;
}

.slider-row b { text-align: right }
