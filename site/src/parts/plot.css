.plot { position: relative; width: 100% }
svg { display: block; width: 100%; height: 3.25rem; overflow: hidden }
line, path { vector-effect: non-scaling-stroke }
line { stroke: var(--border) }
path { fill: color-mix(in srgb, var(--estimate) 25%, transparent); stroke: var(--estimate) }
rect { fill: var(--estimate) }
.uncertain path { fill-opacity: 0.35; stroke-dasharray: 4 3 }

.pin {
  position: absolute;
  top: 50%;
  width: 0.85rem;
  height: 0.85rem;
  background: var(--example);
  translate: -50% -50%;
  rotate: 45deg;
}

.axis { container-type: inline-size; display: flex; width: 100%; font-size: 0.75rem; color: var(--muted-foreground) }
.axis span { display: flex; flex: 1; justify-content: center; min-width: 0 }

@container (width < 19rem) {
  .axis span:nth-child(even) { visibility: hidden }
}
