.in-hand { --swatch: var(--teal); }
.bought { --swatch: var(--gold); }
.beyond { --swatch: var(--violet); }
polygon { fill: var(--swatch); fill-opacity: 0.35; }
polyline { fill: none; stroke: var(--gold); stroke-width: 2.5; }
polyline.beyond { stroke: var(--swatch); stroke-width: 2; stroke-dasharray: 4 4; }

.probe { position: absolute; inset: 0; cursor: crosshair; touch-action: pan-y; }

.marker {
  position: absolute;
  width: 0.7rem;
  height: 0.7rem;
  border-radius: 50%;
  background: white;
  translate: -50% -50%;
}

.marker span {
  position: absolute;
  bottom: 1.1rem;
  left: 50%;
  padding: 0.05rem 0.45rem;
  border-radius: 0.4rem;
  background: white;
  color: #16122b;
  font-size: 0.78rem;
  font-weight: 600;
  white-space: nowrap;
}

.legend { display: flex; flex-wrap: wrap; gap: 0 1.1rem; justify-content: center; margin: 0.5rem 0 0; padding: 0; }
.legend li { display: flex; gap: 0.4rem; align-items: center; margin: 0; font-size: 0.8rem; }
.legend li::before { content: ""; width: 0.6rem; height: 0.6rem; border-radius: 0.15rem; background: var(--swatch); }
