figure { min-width: 0; margin: 0 }

figcaption {
  display: flex;
  align-items: baseline;
  gap: 0.8rem;
  margin: 0 0 0.9rem;
  color: inherit;
  font-size: 1.15rem;
}

h2 { margin: 0; font-size: inherit }
figcaption b { color: var(--pencil) }

.board { position: relative; container-type: inline-size; user-select: none }
.grip { position: absolute; cursor: ns-resize; touch-action: pinch-zoom }
.pupil-grip { width: calc(100% / 13); border-radius: 8px }
.pupil-grip:hover { background: #2563eb1a }
.pupil-grip.picked { box-shadow: 0 0 0 2px #2563eb }
.pupil-grip:focus-visible { outline: 4px solid #2563eb; outline-offset: 0 }

.pupil-grip.pinned { cursor: pointer }

.pin {
  position: absolute;
  top: -0.6em;
  right: 0;
  display: grid;
  place-items: center;
  width: 1.5em;
  height: 1.5em;
  border-radius: 50%;
  background: var(--ink);
  box-shadow: 0 0 0 1px var(--chalk);
  color: var(--chalk);
  font-size: clamp(0.5rem, 1.8cqi, 0.85rem);
  pointer-events: none;
}

/* A lower half is pinned by the feet, which leaves its join in sight. */
[data-lower] .pin { top: auto; bottom: -0.6em }

.name-tag {
  position: absolute;
  top: calc(100% + 3px);
  left: 50%;
  translate: -50%;
  max-width: 125%;
  padding-inline: 0.35em;
  overflow: hidden;
  border-radius: 1em;
  background: var(--chalk);
  color: var(--ink);
  font-size: clamp(0.5rem, 1.8cqi, 0.85rem);
  font-weight: 700;
  text-overflow: ellipsis;
  white-space: nowrap;
}

.picked .name-tag { background: #2563eb; color: #fff }

/* It has a line round it and sticks out at the sides, so that even a single height shows. */
.band {
  position: absolute;
  width: calc(100% / 13);
  background: #22c55e66;
  box-shadow: 0 0 0 1px #15803d, -0.8cqi 0 0 1px #15803d, 0.8cqi 0 0 1px #15803d;
  pointer-events: none;
}

.long-cut { position: absolute; inset-inline: 0; border-top: 1px dashed var(--ink) }
.short-cut { position: absolute; top: 0; border-left: 1px dashed var(--ink) }

.scissors {
  z-index: 1;
  display: grid;
  place-items: center;
  width: 1.9rem;
  height: 1.9rem;
  border-radius: 50%;
  background: var(--pencil);
  box-shadow: 0 1px 4px #0008;
  color: var(--ink);
  outline-color: var(--chalk);
}

.long-cut .scissors { translate: -85% -50% }
.short-cut .scissors { translate: -50% -45%; rotate: 90deg; cursor: ew-resize }

.fault-ring {
  position: absolute;
  width: calc(100% / 13);
  height: 8%;
  translate: 0 -50%;
  border: 2px solid var(--red-pen);
  border-radius: 50%;
  box-shadow: 0 0 0 1px var(--chalk);
  pointer-events: none;
}

.fault-ring.is-width { border-color: var(--amber) }

.fault-foot {
  position: absolute;
  bottom: -0.2rem;
  display: grid;
  justify-content: center;
  width: calc(100% / 13);
  pointer-events: none;
}
