/* The monitor takes the height that the controls and the map leave. */
.monitor {
  position: relative;
  flex: 1 0 250px;
  overflow: hidden;
  border-radius: 10px;
  color: #fff;
  container-type: inline-size;
}

p, h2 { margin: 0 }

.poster {
  position: absolute;
  inset: auto 0 0;
  display: flex;
  flex-wrap: wrap;
  align-items: end;
  justify-content: space-between;
  gap: 8px 16px;
  padding: 48px 18px 16px;
  background: linear-gradient(transparent, #060a16f0 70%);
}

.poster small {
  color: #ffc46b;
  font-size: 0.75rem;
  font-weight: 700;
  letter-spacing: 0.1em;
  text-transform: uppercase;
}

.poster h2 { font-size: clamp(1rem, 3.4cqw, 1.7rem); line-height: 1.2 }
.poster p { color: #cdd5e8 }

.slate {
  position: absolute;
  top: 10px;
  left: 10px;
  padding: 2px 9px;
  border-radius: 5px;
  background: #060a16cc;
  font-size: 0.8rem;
  font-weight: 600;
}

.slate em { color: #ffc46b; font-style: normal }
.slate span { margin-left: 4px; color: #b4bfd9; font-weight: 400 }

.caption {
  position: absolute;
  bottom: 40px;
  left: 10px;
  display: flex;
  max-width: calc(100% - 20px);
  overflow: hidden;
  border-radius: 5px;
  background: #060a16e6;
}

.caption p { display: grid; align-content: center; padding: 4px 12px; line-height: 1.3 }
.caption .words { font-size: clamp(0.8rem, 2.2cqw, 1.1rem); font-weight: 600 }
.tags { display: flex; flex-wrap: wrap; gap: 0 10px; font-size: 0.8rem }

.caption strong {
  display: grid;
  place-items: center;
  padding: 0 12px;
  background: #1769d1;
  font-size: clamp(1rem, 3.6cqw, 1.9rem);
  font-style: italic;
  font-weight: 800;
  text-transform: uppercase;
}

.caption .six { background: #7c3fe0 }
.caption .out { background: #d3303c }

.bug {
  position: absolute;
  inset: auto 0 0;
  display: flex;
  align-items: center;
  gap: 2.6cqw;
  height: 30px;
  padding-right: 12px;
  background: #060a16e6;
  font-size: clamp(0.75rem, 2cqw, 1rem);
  white-space: nowrap;
}

.bug b {
  display: grid;
  place-items: center;
  align-self: stretch;
  padding: 0 12px;
  background: var(--kit);
  color: #081022;
}

.target { color: #ffc46b }
.bowler { margin-left: auto }

@container (max-width: 440px) {
  .target { display: none }
}

@media (prefers-reduced-motion: no-preference) {
  .caption { animation: slide-in 0.25s ease-out }
}

@keyframes slide-in { from { opacity: 0; translate: -24px 0 } }

@media (max-width: 1120px) {
  .monitor { flex: none; width: 100%; max-height: 60dvh; min-height: 270px; aspect-ratio: 16 / 9 }
}
