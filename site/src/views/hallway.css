.hallway {
  overflow: hidden;
  margin: 0;
  border-radius: var(--radius);
  background: linear-gradient(light-dark(#cfdbe4, #2c3e4c), var(--map-ground) 70%);
}

/* The panel hangs from the ceiling by two rods. */
.hanging {
  position: relative;
  margin: 1.25rem 1rem 0.5rem;
  box-shadow: 0 0 0 1px light-dark(transparent, var(--map-wall)), 0 8px 18px #0a213340;
}

.hanging::before {
  content: "";
  position: absolute;
  inset: -1.25rem 18% 100%;
  border-inline: 3px solid var(--map-wall);
}

.bare {
  margin: 1.25rem 1rem 0.5rem;
  padding: 1.75rem 1rem;
  border: 2px dashed var(--map-wall);
  color: var(--map-ink);
  text-align: center;
}

.exits { display: block; width: 100%; max-width: 22rem; margin-inline: auto }
.walls, .floor, .treads, .taken { fill: none }
.walls { stroke: var(--map-wall); stroke-width: 42 }
.floor { stroke: var(--map-floor); stroke-width: 37 }
.treads { stroke: var(--map-wall); stroke-width: 37; stroke-dasharray: 3 9 }
.taken { stroke: var(--chosen); stroke-width: 9; stroke-linecap: round; stroke-linejoin: round }
.reader, text { fill: var(--map-ink); font-size: 12px }

figcaption { padding: 0 0 0.5rem; color: var(--muted-foreground); font-size: 0.8125rem; text-align: center }
