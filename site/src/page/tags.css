.tag, .specimen {
  position: fixed;
  translate: -50% -50%;
  display: flex;
  gap: 0.45em;
  width: auto;
  padding: 0.1em 0.7em;
  border: 1px solid #ffffff26;
  border-radius: 1em;
  background: #060a18b0;
  color: #c9d8ee;
  font-size: clamp(0.65rem, 1.8vmin, 1.1rem);
  font-variant-numeric: tabular-nums;
  white-space: nowrap;
}
.specimen { visibility: hidden; }
.stems { position: fixed; inset: 0; width: 100%; height: 100%; pointer-events: none; }
.stems line { stroke: #c9d8eeb0; stroke-width: 1.5; }
b { color: white; }
.stuck { color: #ff8f80; }
.total { margin: 0; color: #b5c6e2; font-size: 1.1rem; font-variant-numeric: tabular-nums; }

@media (max-width: 700px) {
  .stuck, .specimen > :last-child { display: none; }
  .total { order: -1; flex-basis: 100%; text-align: center; font-size: 0.8rem; }
}
