.map {
  padding: 10px 14px 10px 12px;
  border-radius: 10px;
  background: var(--card);
  --label-width: 6.8rem;
}

header {
  display: flex;
  flex-wrap: wrap;
  align-items: baseline;
  justify-content: space-between;
  gap: 0 12px;
  margin-bottom: 6px;
}

.legend { display: flex; flex-wrap: wrap; gap: 0 12px; --tone: var(--foreground) }
.legend .dot { position: static; display: inline-block; margin: 0 5px 0 0 }

.lanes {
  position: relative;
  display: grid;
  grid-template-columns: var(--label-width) minmax(0, 1fr);
  align-items: center;
}

.label {
  overflow: hidden;
  padding-right: 8px;
  color: var(--tone, var(--muted-foreground));
  font-size: 0.8rem;
  line-height: 18px;
  text-overflow: ellipsis;
  white-space: nowrap;
}

/* The bands mark the balls that are in the reel. */
.overlay { position: absolute; inset: 0 0 0 var(--label-width); pointer-events: none }
.band, .cursor { position: absolute; inset-block: 0 }
.band { background: #ffffff14 }
.cursor { width: 1.5px; margin-left: -0.75px; background: #fff }

.chart { position: relative; height: 62px; margin-bottom: 17px; cursor: pointer }
svg { display: block; width: 100%; height: 100% }

.worm {
  fill: var(--kit);
  fill-opacity: 0.2;
  stroke: var(--kit);
  stroke-width: 1.2px;
  stroke-linejoin: round;
  vector-effect: non-scaling-stroke;
}

.fall {
  position: absolute;
  width: 6px;
  height: 6px;
  margin: 0 0 -3px -3px;
  border-radius: 50%;
  background: #ff4757;
  box-shadow: 0 0 0 1px var(--card);
}

.side {
  position: absolute;
  top: 0;
  padding-left: 7px;
  color: var(--kit);
  font-size: 0.78rem;
  white-space: nowrap;
}

.tick {
  position: absolute;
  top: 100%;
  color: var(--muted-foreground);
  font-size: 0.7rem;
  white-space: nowrap;
  translate: -50% 0;
}

.lane { position: relative; height: 18px; border-top: 1px solid var(--border); cursor: pointer }

.lead-up {
  position: absolute;
  top: 7px;
  height: 3px;
  border-radius: 2px;
  background: var(--tone);
  opacity: 0.6;
  pointer-events: none;
}

.dot {
  position: absolute;
  top: 4px;
  box-sizing: border-box;
  width: 9px;
  min-width: 0;
  height: 9px;
  min-height: 0;
  margin-left: -4.5px;
  padding: 0;
  border: 1.5px solid color-mix(in srgb, var(--tone) 65%, transparent);
  border-radius: 50%;
}

.dot.kept { z-index: 1; border-color: var(--tone); background: var(--tone) }

/* This brings it under the pointer, so its tip is the one that shows. It grows by its size and not
   by `scale`, since the browser looks again at what's under the pointer only after a layout. */
.lane:hover .aimed-at { z-index: 2; top: 1.75px; width: 13.5px; height: 13.5px; margin-left: -6.75px }

@media (max-width: 700px) {
  .map { --label-width: 5rem }
}
