.transport { display: flex; align-items: center; gap: 10px }
.buttons { display: flex; align-items: center; gap: 2px }
.elapsed { min-width: 2.8em; text-align: right }
select { width: auto }

/* Whatever the clips don't cover is spare time. */
.strip {
  position: relative;
  flex: 1;
  height: 28px;
  border-radius: 4px;
  background: repeating-linear-gradient(135deg, var(--muted) 0 5px, var(--card) 5px 10px);
}

.strip:has(:focus-visible) { outline: 2px solid var(--ring); outline-offset: 3px }

.piece {
  position: absolute;
  inset-block: 0;
  box-sizing: border-box;
  border-right: 1.5px solid var(--background);
  border-radius: 3px;
  background: var(--tone);
}

.playhead {
  position: absolute;
  inset-block: -4px;
  width: 3px;
  margin-left: -1.5px;
  border-radius: 2px;
  background: #fff;
  box-shadow: 0 0 0 1px var(--background);
  pointer-events: none;
}

/* The slider is unseen, and gives the strip its keys and its dragging. */
.position {
  position: absolute;
  inset-block: 0;
  height: 100%;
  min-width: 0;
  margin: 0;
  opacity: 0;
  cursor: pointer;
}

.position::-webkit-slider-thumb { width: 1px }
.position::-moz-range-thumb { width: 1px }

@media (max-width: 700px) {
  .transport { flex-wrap: wrap; justify-content: space-between }
  .strip { flex-basis: 100%; order: -1 }
}
