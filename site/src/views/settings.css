.zones { display: grid; grid-template-columns: auto minmax(0, 1fr) minmax(0, 1fr); align-items: center; gap: 0.375rem }
.zones input { min-width: 0 }
.swatch { display: grid; place-items: center; width: 2rem; height: 2rem; border-radius: 4px; color: var(--navy) }
