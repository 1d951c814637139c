line { stroke: var(--primary-text); stroke-width: 6; stroke-linecap: round; stroke-dasharray: 0.1 12 }
line.walked { stroke-width: 9; stroke-dasharray: none }
.visitor { fill: var(--chosen); opacity: 0.5; pointer-events: none }

@media (prefers-reduced-motion: no-preference) {
  .visitor { transition: translate 0.6s ease-in-out }
}
