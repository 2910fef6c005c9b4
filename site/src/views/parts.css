.source { color: var(--tone); font-weight: 600 }

.mark {
  display: inline-grid;
  flex: none;
  place-items: center;
  width: 1.65em;
  height: 1.65em;
  border-radius: 50%;
  background: var(--accent);
  color: #fff;
  font-size: 0.82em;
  font-weight: 700;
  line-height: 1;
}

.wicket { background: #d3303c }
.four { background: #1769d1 }
.six { background: #7c3fe0 }
