.floor-map {
  overflow: hidden;
  border: 1px solid var(--border);
  border-radius: var(--radius);
  background: var(--map-ground);
}

header {
  display: flex;
  flex-wrap: wrap;
  align-items: center;
  gap: 0.5rem 1rem;
  padding: 0.5rem 0.75rem;
  border-block-end: 1px solid var(--border);
  background: var(--card);
}

header p { flex: 1 1 14rem; margin: 0; color: var(--muted-foreground); font-size: 0.8125rem }

svg { display: block; width: 100%; font-size: 16px; user-select: none }
text { text-anchor: middle }
pattern circle { fill: var(--map-wall); opacity: 0.55 }
.ground { fill: url(#grid) }
.north { fill: var(--muted-foreground); font-weight: 700 }
.zone { opacity: 0.33 }

.other-levels, .walls, .floor, .treads { fill: none; stroke-linecap: round }
.other-levels { stroke: var(--map-wall); stroke-width: 3; stroke-dasharray: 1 7; opacity: 0.7 }
.walls { stroke: var(--map-wall) }
.floor { stroke: var(--map-floor); stroke-width: 26 }
.treads { stroke: var(--map-wall); stroke-width: 26; stroke-dasharray: 2 7; stroke-linecap: butt }

.landing rect { fill: var(--map-floor); stroke: var(--map-wall); stroke-width: 2.5 }
.landing text { fill: var(--muted-foreground); font-size: 15px }

.inert, .north { pointer-events: none }
.drawing { cursor: crosshair }
.pen { fill: var(--map-floor); stroke: var(--primary-text); stroke-width: 3; stroke-dasharray: 6 5 }
