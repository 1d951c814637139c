.junction { cursor: pointer; outline: none }
.junction circle { fill: var(--map-floor); stroke: var(--map-ink); stroke-width: 2.5 }
.junction text, .elevator text { fill: var(--map-ink); font-size: 15px; font-weight: 700; text-anchor: middle }
.junction:hover circle { stroke-width: 4.5 }
.junction.has-gap circle { fill: var(--lost); stroke: var(--lost) }
.junction.has-gap text { fill: var(--map-floor) }
.junction[aria-pressed=true] circle { stroke: var(--chosen); stroke-width: 6 }
.junction:focus-visible circle { stroke: var(--ring); stroke-width: 8 }

.sign { cursor: pointer }
.sign rect { fill: transparent }
.sign path { fill: var(--map-ink) }
.sign:hover path, .sign.chosen path { fill: var(--chosen); stroke: var(--map-ink); stroke-width: 1.5 }

.entrance { fill: var(--arrived) }
.elevator rect { fill: var(--map-ink) }
.elevator path, .elevator text { fill: var(--map-floor); font-size: 17px }

.label {
  fill: var(--muted-foreground);
  stroke: var(--map-ground);
  stroke-width: 4;
  stroke-linejoin: round;
  paint-order: stroke;
  pointer-events: none;
}

.label.destination { fill: var(--map-ink); font-size: 18px; font-weight: 700 }

.movable { cursor: grab; touch-action: none }
.inert { pointer-events: none }
